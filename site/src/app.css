main { outline: none; display: grid; gap: 0.9rem; max-width: 84rem; margin: auto; padding: 0.75rem 1.5rem 3rem }

.board {
  display: grid;
  grid-template-columns: minmax(0, 1.15fr) minmax(0, 1.1fr) minmax(0, 0.95fr);
  align-items: start;
  gap: 1.25rem;
}

.throwing { display: grid; gap: 0.7rem }
