.frame { display: grid; grid-template-rows: auto 1fr }
figcaption { position: relative; display: flex; flex-direction: column; gap: 0.3em; padding: 0.5em 0.75em; border-top: var(--outline) }
.caption { flex: 1; font: italic 1.08em / 1.3 var(--font-story) }
.caption b { font: 800 0.92em var(--font-sans) }
.missed { color: var(--bad); font-size: 0.88em; font-weight: 700 }

.result { display: flex; flex-wrap: wrap; align-items: center; gap: 0.2em 0.45em }
.thrown { --face-size: 1.7em; display: flex; gap: 0.1em }
.tag { position: absolute; right: 0.5em; bottom: calc(100% + 0.5em); border: var(--outline); font-size: 0.92em }
.score { color: var(--faint-ink); font-size: 0.88em }
.score b { color: var(--bad); font-size: 1.35em; font-weight: 800 }
[data-outcome="won"] .score b { color: var(--good) }

.sound {
  fill: #ff8f7d;
  stroke-width: 7;
  paint-order: stroke;
  font: italic 900 30px var(--font-sans);
  text-anchor: middle;
  transform-box: fill-box;
  transform-origin: center;
  rotate: -7deg;
}

[data-outcome="won"] .sound { fill: var(--raincoat) }
