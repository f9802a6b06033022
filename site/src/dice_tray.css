.tray { display: grid; gap: 0.5rem }

.die {
  display: grid;
  grid-template-columns: auto 1fr;
  align-items: center;
  gap: 0.25rem 0.7rem;
  padding: 0.35rem 0.7rem 0.45rem;
}

.die[aria-pressed="true"] { background: var(--die-wash) }

.tick {
  grid-row: span 2;
  display: grid;
  place-items: center;
  width: 1.5rem;
  height: 1.5rem;
  border: var(--outline);
  border-radius: 6px;
  background: var(--sheet);
}

.tick :global(svg) { stroke-width: 4 }
.name { display: flex; flex-wrap: wrap; align-items: baseline; gap: 0 0.4rem }
.refill { margin-inline-start: auto; color: var(--faint-ink); font-size: 0.78rem }
.faces { --face-size: min(100%, 2.25rem); display: grid; grid-template-columns: repeat(6, 1fr); gap: 0.2rem }
.refilled :global(.face) { animation: refill 0.6s ease-out }

@keyframes refill { from { rotate: -180deg; scale: 0.2 } }

@media (width < 66rem) {
  .tray { grid-template-columns: repeat(3, minmax(0, 1fr)) }
  .tray h2, .refill { display: none }
}

@media (width < 42rem) {
  .die { position: relative; grid-template-columns: minmax(0, 1fr); padding: 0.25rem 0.4rem 0.4rem }
  .tick { position: absolute; top: 0.35rem; right: 0.35rem; width: 1.1rem; height: 1.1rem }
  .tick :global(svg) { width: 0.75rem; height: 0.75rem }
  .name { display: grid; justify-items: start; line-height: 1.25 }
  .name .tag { font-size: 0.68rem }
  .faces { --face-size: min(100%, 1.7rem); grid-template-columns: repeat(3, 1fr); justify-items: center; gap: 1px }
}
