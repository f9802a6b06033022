.planner {
  display: grid;
  grid-template-columns: minmax(0, 1fr) 36rem;
  border: var(--outline);
  border-radius: var(--radius);
  background: var(--sheet);
  overflow: hidden;
}

.timeline {
  position: relative;
  background: linear-gradient(to left, var(--rule) 1px, transparent 1px) 0 0 / calc(100% / 7) 100%;
}

.days { display: grid; grid-template-columns: repeat(7, 1fr); border-bottom: 1px solid var(--rule) }
.days span { color: var(--faint-ink); font-size: 0.8rem; font-weight: 700; line-height: 1.5rem; text-align: center }
.days .today { color: var(--sheet); background: var(--ink) }

.now {
  position: absolute;
  inset: 1.5rem auto 0 calc(100% * var(--turn) / 28);
  width: calc(100% / 28);
  border-inline: 2px solid var(--ink);
  background: #2b2a3d14;
  pointer-events: none;
  transition: left 0.4s;
}

.bars {
  position: relative;
  z-index: var(--layer-raised);
  display: grid;
  grid-template-columns: repeat(28, minmax(0, 1fr));
  grid-auto-flow: dense;
  gap: 3px 0;
  margin: 0;
  padding: 0.35rem 0;
  list-style: none;
}

.bar {
  display: flex;
  align-items: center;
  justify-content: end;
  gap: 0.2rem;
  margin: 0 2px;
  padding: 0 0.3rem;
  border: 1.5px solid var(--ink);
  border-radius: 5px;
  background: var(--mist);
  font-size: 0.78rem;
  line-height: 1.05rem;
}

.bar span { overflow: hidden; text-overflow: ellipsis }
.bar :global(svg) { flex: none; width: 0.8rem; height: 0.8rem; stroke-width: 3 }
.tapped { outline: 2px solid var(--ink) }
.bar.big { background: var(--raincoat); font-weight: 800 }
.bar[data-status="not open yet"] { border-style: dashed; border-color: #8d899b; color: var(--faint-ink) }
.bar.big[data-status="not open yet"] { background: var(--sunlight) }
.bar[data-status="went well"] { border-color: transparent; color: var(--good); background: var(--good-wash) }

.bar:is([data-status="flopped"], [data-status="missed"]) {
  border-color: transparent;
  color: var(--bad);
  background: var(--bad-wash);
}

/* There's room for four warnings, so that the buttons below don't move as they come and go. */
.warnings { min-height: 7.9rem; padding: 0.45rem 0.8rem; border-inline-start: var(--outline) }
.warnings:has(.shortfall) { background: #fff6d6 }
.warnings h2 { display: flex; align-items: center; gap: 0.4rem; font-size: 0.95rem }
.warnings p { margin-top: 0.3rem; color: var(--faint-ink); font: italic 1rem / 1.35 var(--font-story) }
.warnings ul { display: grid; gap: 2px; margin: 0.2rem 0 0; padding: 0 }
.shortfall { display: flex; flex-wrap: wrap; align-items: baseline; gap: 2px 0.25rem; margin: 0; font-size: 0.82rem }

@media (width < 66rem) {
  .planner { grid-template-columns: minmax(0, 1fr) }
  .warnings { min-height: 4.6rem; border-inline-start: none; border-top: var(--outline) }
}

@media (width < 42rem) {
  .bar { gap: 1px; margin: 0 1px; padding: 0 2px; font-size: 0.68rem; line-height: 0.85rem }
  .bars { row-gap: 2px; padding-block: 0.2rem }
  .days span { line-height: 1.2rem }
  .now { top: 1.2rem }
  .bar :global(svg) { width: 0.65rem }
  .warnings { padding: 0.25rem 0.55rem 0.35rem }
  .warnings p { margin-top: 0.2rem; font-size: 0.82rem; line-height: 1.2 }
}
