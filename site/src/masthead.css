header { display: flex; align-items: center; gap: 0.2rem 1.4rem }
h1 { flex: none; width: 24rem; max-width: 100% }
header p { flex: 1; max-width: 31rem; font: italic 1.02rem / 1.25 var(--font-story) }
.tools { display: flex; margin-inline-start: auto }
.tools button { color: var(--ink); font-weight: 700 }

.help { display: grid; gap: 0.8rem }
#help-title { outline: none; font-size: 1.4rem }
.help ul { display: grid; gap: 0.4rem; margin: 0; padding-inline-start: 1.1rem }
.example { --face-size: 2.6rem; display: flex; justify-content: center; gap: 0.4rem }

@media (width < 66rem) {
  header { flex-wrap: wrap }
  header p { order: 1; flex-basis: 100%; max-width: none }
}

@media (width < 42rem) {
  header { justify-content: center; row-gap: 0; text-align: center }
  h1 { width: 16rem }
  header p { order: 0; font-size: 0.82rem; line-height: 1.2 }

  /* This makes room for the two lines that say that a save failed. */
  :global(main:has(.from-stet)) header p { display: none }
  .tools { margin: 0 0 -0.6rem }
  .tools button { height: 1.9rem; min-height: 0 }
}
