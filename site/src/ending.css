.ending {
  grid-column: 2 / -1;
  align-self: stretch;
  display: grid;
  grid-template-columns: minmax(0, 1fr);
  align-content: space-between;
  gap: 0.8rem;
  padding: 1rem 1.3rem 1.2rem;
  border: var(--outline);
  border-radius: var(--radius);
  background: var(--sheet);
}

#verdict { outline: none; font-size: 2.1rem; font-weight: 900; line-height: 1.15 }
.outcome { font: italic 1.2rem var(--font-story) }

.chart { width: 100% }
polygon { fill: var(--mist) }
polyline { fill: none; stroke: var(--ink); stroke-width: 3; stroke-linejoin: round }

text {
  fill: var(--ink);
  stroke: var(--sheet);
  stroke-width: 4;
  paint-order: stroke;
  font-size: 14px;
  font-weight: 700;
  text-anchor: middle;
}

.axis { fill: var(--faint-ink) }
.mark text { text-anchor: start }
.mark circle { fill: #ff8f7d; stroke: var(--ink); stroke-width: 2.5 }
.mark.won circle { fill: var(--raincoat) }

dl { display: flex; flex-wrap: wrap; gap: 0.5rem 2.5rem; margin: 0 }
dt { color: var(--faint-ink); font-size: 0.85rem }
dd { margin: 0; font-size: 1.5rem; font-weight: 800 }

.fates { font-size: 0.88rem }
th, td { height: auto; padding: 0.25rem 0.5rem }
.big { font-weight: 800 }

.row { gap: 0.9rem }
.row .tile { display: inline-flex; align-items: center; gap: 0.4rem; width: auto; padding: 0.55rem 1rem; font-weight: 800 }
.row .next { background: var(--raincoat); box-shadow: 4px 4px 0 var(--ink) }

@media (width < 66rem) {
  .ending { padding-inline: 0.8rem }
  text { font-size: 22px }
}

@media (width < 42rem) {
  .ending { grid-column: 1 }
  .fates { font-size: 0.8rem }
  th, td { padding-inline: 0.25rem }
}
