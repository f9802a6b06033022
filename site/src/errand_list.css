.errands { display: grid; gap: 0.5rem; outline: none }
header { display: flex; flex-wrap: wrap; align-items: center; justify-content: space-between; gap: 0 0.5rem }
h3 { margin-top: 0.2rem; color: var(--faint-ink); font: italic 0.95rem var(--font-story) }

.errand { display: flex; align-items: center; gap: 0.55rem; min-height: 3.7rem; padding: 0.3rem 0.65rem }
.errand[aria-pressed="true"] { background: var(--sunlight) }
.errand .thumbnail { flex: none; width: 2.9rem; stroke-width: 4 }
.about { flex: 1; display: grid; gap: 0.1rem }
.heading { display: flex; flex-wrap: wrap; align-items: baseline; gap: 0 0.4rem }
.big .title { font-size: 1.1rem; font-weight: 800 }
.terms { color: var(--faint-ink); font-size: 0.78rem; line-height: 1.25 }
.terms b { color: var(--ink) }
.outlook { color: var(--faint-ink); font-size: 0.82rem; font-weight: 700; line-height: 1.2 }
.outlook b { color: #2a4fb8 }
.outlook.ready { color: var(--good) }

.odds { display: grid; justify-items: end; min-width: 3.8rem; line-height: 1.15 }
.chance { font-size: 1.35rem; font-weight: 800; font-variant-numeric: tabular-nums }
.all-three { color: var(--faint-ink); font-size: 0.75rem; white-space: nowrap }

/* The planner has the details, but on a phone it's usually scrolled out of sight. */
.no-refill { display: none }

/* The dice cover the bottom of a narrow window, and up to two cautions make them taller. */
@media (width < 66rem) and (height >= 34rem) {
  .errand { scroll-margin-bottom: 18rem }
}

@media (width < 42rem) {
  .errands { gap: 0.35rem }
  .errand { gap: 0.4rem; min-height: 3.1rem; padding: 0.2rem 0.5rem }
  .errand .thumbnail { width: 2.2rem }
  .big .title { font-size: 0.95rem }
  .terms { font-size: 0.72rem }
  .outlook { font-size: 0.76rem }
  .odds { min-width: 3rem }
  .chance { font-size: 1.15rem }
  .no-refill { display: inline; align-self: center; width: 0.95rem; color: #9a6200 }
}
