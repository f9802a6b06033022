.diary {
  display: grid;
  gap: 1.4rem;
  margin-top: 1rem;
  padding: clamp(0.7rem, 2vw, 1.6rem);
  border: var(--outline);
  border-radius: var(--radius);
  background: var(--sheet);
}

header { display: flex; flex-wrap: wrap; align-items: baseline; gap: 0 0.6rem }
h2 { font: italic 700 1.9rem var(--font-story) }
.so-far { font: italic 1.25rem var(--font-story) }

h3 { display: flex; align-items: baseline; gap: 0.7rem; margin-bottom: 0.45rem }
.day { font-size: 1.15rem; font-weight: 800; letter-spacing: 0.05em; text-transform: uppercase }
.day-cloud { color: var(--faint-ink); font-size: 0.9rem }

ol { display: grid; grid-template-columns: repeat(4, minmax(0, 1fr)); gap: 0.7rem; margin: 0; padding: 0 }
li { display: grid; margin: 0; font-size: 0.86rem }
.drawn { border: 3px solid var(--ink); border-radius: 3px; break-inside: avoid }

.blank {
  place-items: center;
  min-height: 9rem;
  border: 2px dashed var(--rule);
  color: var(--faint-ink);
  font: italic 1rem var(--font-story);
}

.epilogue { justify-self: center; width: min(100%, 32rem) }
figcaption { padding: 0.6rem 0.9rem; border-top: var(--outline); font: italic 1.1rem var(--font-story); text-align: center }
figcaption b { display: block; margin-top: 0.3rem; font: 800 1rem var(--font-sans); text-transform: uppercase }

@media (width < 66rem) {
  ol { grid-template-columns: repeat(2, minmax(0, 1fr)) }
}

@media (width < 42rem) {
  ol { gap: 0.4rem }
  li { font-size: 0.72rem }
  .blank { min-height: 5rem }
}
