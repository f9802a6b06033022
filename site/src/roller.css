.roller { display: grid; gap: 0.4rem }

/* They pass over the notices, and not under them, as they scroll by the top of the window. */
.buttons { z-index: var(--layer-controls); display: grid; grid-template-columns: auto minmax(0, 1fr); gap: 0.6rem }
#hint { display: flex; align-items: center; gap: 0.3rem; padding: 0 0.7rem; font-weight: 800 }

#roll {
  justify-content: center;
  scroll-margin-block: 0.5rem;
  padding: 0.65rem;
  background: var(--raincoat);
  box-shadow: 4px 4px 0 var(--ink);
  font-size: 1.15rem;
  font-weight: 800;
  text-align: center;
}

#roll:active { translate: 3px 3px; box-shadow: 1px 1px 0 var(--ink) }

:is(#hint, #roll)[aria-disabled="true"] {
  border-style: dashed;
  color: var(--faint-ink);
  background: transparent;
  box-shadow: none;
  opacity: 1;
  cursor: default;
}

/* It's there even when it's empty, so that a screen reader hears it change. */
#hint-sentence:not(.given) { position: absolute }

.given {
  scroll-margin-block: 0.5rem;
  padding: 0.3rem 0.6rem;
  border-radius: 6px;
  background: var(--mist);
  font-size: 0.88rem;
  line-height: 1.25;
}

.forecast { font-size: 0.88rem; text-align: center }

.caution {
  padding: 0.25rem 0.6rem;
  border-radius: 6px;
  color: var(--bad);
  background: var(--bad-wash);
  font-size: 0.85rem;
  font-weight: 700;
}

.spread { width: 100%; max-height: 5rem; margin-top: 0.35rem; color: #9aa3bb }
.spread .wins { color: #35a566 }
rect { fill: currentColor }
path { stroke: currentColor; stroke-width: 2 }
text { fill: var(--faint-ink); font-size: 10.5px; text-anchor: middle }
.wins text { fill: var(--good); font-weight: 800 }

@media (width < 66rem) {
  .buttons { order: 1 }
  #roll { padding: 0.5rem }
  .spread, .forecast { display: none }
}
