/* They're sticky, since a browser may reopen the page partway down. */
#top-notices { position: sticky; top: 0.25rem; z-index: 3; display: grid; gap: 0.25rem }

.notice {
  display: flex;
  align-items: center;
  gap: 0.5rem;
  padding: 0.2rem 0.3rem 0.2rem 0.7rem;
  border: var(--outline);
  border-radius: var(--radius);
  background: var(--bad-wash);
}

p { flex: 1; font-size: 0.9rem; line-height: 1.25; overflow-wrap: anywhere }
button { color: var(--ink); font-weight: 700 }

/* A broken link may be a first visit, which has to leave room for a whole errand. */
@media (width < 42rem) {
  #link-notice { margin-bottom: -0.5rem; padding-block: 0 }
  #link-notice button { height: 1.5rem; min-height: 0 }
}

/* Whatever is scrolled into view stops clear of them. */
:global(html:has(#top-notices)) { scroll-padding-top: 5rem }
:global(html:has(#damage-notice + #link-notice)) { scroll-padding-top: 8.5rem }
