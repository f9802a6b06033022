main {
  display: grid;
  grid-template-columns: minmax(0, 1fr);
  gap: 0.9rem;
  max-width: 84rem;
  margin: auto;
  padding: 0.75rem 1.5rem 3rem;
  outline: none;
}

.board {
  display: grid;
  grid-template-columns: minmax(0, 1.15fr) minmax(0, 1.1fr) minmax(0, 0.95fr);
  align-items: start;
  gap: 1.25rem;
}

.throwing { display: grid; gap: 0.7rem }

/* Without room for three columns, the dice stay within reach at the bottom of the window. */
@media (width < 66rem) {
  main { padding-inline: 0.75rem }
  .board { grid-template-columns: repeat(2, minmax(0, 1fr)); gap: 0.8rem }

  .throwing {
    position: sticky;
    bottom: 0;
    z-index: var(--layer-controls);
    grid-column: 1 / -1;
    gap: 0.5rem;
    margin-inline: -0.75rem;
    padding: 0.6rem 0.75rem 0.7rem;
    border-top: var(--outline);
    background: var(--paper);
  }
}

@media (width < 42rem) {
  main { gap: 0.6rem; padding-top: 0.35rem }
  .board { grid-template-columns: minmax(0, 1fr); gap: 0.5rem }
  .throwing { padding-block: 0.45rem 0.55rem }
}

@media (height < 34rem) {
  .throwing { position: static; z-index: auto }
}
