header { display: flex; align-items: center; gap: 0.2rem 1.4rem }
h1 { flex: none; width: 24rem; max-width: 100% }
.tools { display: flex; margin-inline-start: auto }
.tools button { color: var(--ink); font-weight: 700 }

/* A notice that needs its room sets --tagline-display. */
.tagline { display: var(--tagline-display, block); flex: 1; max-width: 31rem; font: italic 1.02rem / 1.25 var(--font-story) }

.help { display: grid; gap: 0.8rem }
#help-title { outline: none; font-size: 1.4rem }
.help ul { display: grid; gap: 0.4rem; margin: 0; padding-inline-start: 1.1rem }
.example { --face-size: 2.6rem; display: flex; justify-content: center; gap: 0.4rem }

@media (width < 66rem) {
  header { flex-wrap: wrap }
  .tagline { order: 1; flex-basis: 100%; max-width: none }
}

@media (width < 42rem) {
  header { justify-content: center; row-gap: 0; text-align: center }
  h1 { width: 16rem }
  .tagline { order: 0; font-size: 0.82rem; line-height: 1.2 }
  .tools { margin: 0 0 -0.6rem }
  .tools button { height: 1.9rem; min-height: 0 }
}
