.tray { display: grid; gap: 0.5rem }

.die {
  display: grid;
  grid-template-columns: auto 1fr;
  align-items: center;
  gap: 0.25rem 0.7rem;
  padding: 0.35rem 0.7rem 0.45rem;
}

.die[aria-pressed="true"] { background: var(--die-wash) }

.tick {
  grid-row: span 2;
  display: grid;
  place-items: center;
  width: 1.5rem;
  height: 1.5rem;
  border: var(--outline);
  border-radius: 6px;
  background: var(--sheet);
}

.tick :global(svg) { stroke-width: 4 }
.name { display: flex; flex-wrap: wrap; align-items: baseline; gap: 0 0.4rem }
.refill { margin-inline-start: auto; color: var(--faint-ink); font-size: 0.78rem }
.faces { --face-size: min(100%, 2.25rem); display: grid; grid-template-columns: repeat(6, 1fr); gap: 0.2rem }
.refilled :global(.face) { animation: refill 0.6s ease-out }

@keyframes refill { from { rotate: -180deg; scale: 0.2 } }
