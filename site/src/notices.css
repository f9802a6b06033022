/* They're sticky, since a browser may reopen the page partway down. */
#top-notices { position: sticky; top: 0.25rem; z-index: 2; display: grid; gap: 0.25rem }

/* It can't be hidden, or Stet would pass it over. This way it takes no row of the page's grid. */
#top-notices:not(:has(.notice)) { position: absolute }

.notice {
  display: flex;
  align-items: center;
  gap: 0.5rem;
  padding: 0.2rem 0.3rem 0.2rem 0.7rem;
  border: var(--outline);
  border-radius: var(--radius);
  background: var(--bad-wash);
}

p { flex: 1; font-size: 0.9rem; line-height: 1.25; overflow-wrap: anywhere }
button { color: var(--ink); font-weight: 700 }

/* A broken link or a failed save may greet a first visit, which has to leave room for a whole errand. */
@media (width < 42rem) {
  #top-notices:has(#link-notice, .from-stet) { margin-bottom: -0.5rem }
  #link-notice, .from-stet { padding-block: 0 }
  :is(#link-notice, .from-stet) button { height: 1.5rem; min-height: 0 }
  .from-stet p { line-height: 1.1 }
}

/* Whatever is scrolled into view stops clear of them. */
:global(html:has(.notice)) { scroll-padding-top: 5rem }
:global(html:has(#top-notices > :nth-child(2 of :not([hidden])))) { scroll-padding-top: 8.5rem }
