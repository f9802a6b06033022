/* They're sticky, since a browser may reopen the page partway down. */
#top-notices { position: sticky; top: 0.25rem; z-index: var(--layer-notices); display: grid; gap: 0.25rem }

/* It can't be hidden, or Stet would pass it over. This way it takes no row of the page's grid. */
#top-notices:not(:has(.notice)) { position: absolute }

.notice {
  display: flex;
  align-items: center;
  gap: 0.5rem;
  padding: 0.2rem 0.3rem 0.2rem 0.7rem;
  border: var(--outline);
  border-radius: var(--radius);
  background: var(--bad-wash);
}

p { flex: 1; font-size: 0.9rem; line-height: 1.25; overflow-wrap: anywhere }
button { color: var(--ink); font-weight: 700 }

/* A phone's first screen has to keep room for a whole errand. */
@media (width < 42rem) {
  #top-notices:has(.compact) { margin-bottom: -0.5rem }
  .compact { padding-block: 0 }
  .compact button { height: 1.5rem; min-height: 0 }

  .replaces-tagline p { line-height: 1.1 }
  :global(html:has(.replaces-tagline)) { --tagline-display: none }
}

/* Whatever is scrolled into view stops clear of one notice, or of two if there are more. */
:global(html) { --notice-height: 3.5rem; --notice-clearance: 1.5rem }
:global(html:has(#top-notices > div)) { scroll-padding-top: calc(var(--notice-height) + var(--notice-clearance)) }
:global(html:has(#top-notices > div ~ div)) { scroll-padding-top: calc(2 * var(--notice-height) + var(--notice-clearance)) }
