.stage {
  position: relative;
  scroll-margin-top: 0.9rem;
  border: 3px solid var(--ink);
  border-radius: 6px;
  background: var(--sheet);
  box-shadow: 5px 5px 0 #2b2a3d26;
}

.when {
  position: absolute;
  top: -0.6rem;
  left: -0.6rem;
  z-index: var(--layer-raised);
  padding: 0.1rem 0.6rem;
  border: var(--outline);
  background: var(--sunlight);
  font-size: 0.85rem;
  font-weight: 800;
  letter-spacing: 0.04em;
  text-transform: uppercase;
  rotate: -2deg;
}

.stage :global(figcaption) { min-height: 5.9rem }
.briefing { color: var(--faint-ink); font-size: 0.9em }

.meter { display: flex; align-items: center; gap: 0.7rem; padding: 0.5rem 0.8rem; border-top: var(--outline) }
.meter strong { min-width: 6.2rem; font-size: 1.05rem; font-weight: 800 }
.gauge { flex: 1; height: 1rem; border: var(--outline); border-radius: 1rem; background: var(--raincoat); overflow: hidden }
.gauge div { height: 100%; background: var(--cloud); transition: width 0.7s }
.gauge.swollen div { background: #565e7e }

.tumble {
  position: absolute;
  inset: 0 0 auto;
  display: grid;
  place-items: center;
  aspect-ratio: 4 / 3;
  background: #fffdf6a0;
  font-size: 3.1rem;
}

.tumble :global(.face) { filter: drop-shadow(3px 4px 0 #2b2a3d50); animation: toss 0.45s ease-out }
.tumble :global([data-die="pear"]) { --spin: 300deg }
.tumble :global([data-die="plum"]) { --spin: -460deg }
.tumble.landed :global(.face) { animation: land 0.2s ease-out }

/* Only this panel moves. The diary's would be too much all at once. */
.stage :global(.rain) { animation: fall 0.45s linear infinite }
.stage :global(.cloud) { animation: bob 2.4s ease-in-out infinite alternate }
.stage :global(.sulker[data-outcome="won"]) { animation: hop 0.28s ease-out 4 alternate }
.stage :global(.sulker[data-outcome="lost"]) { animation: shudder 0.09s 6 alternate }
.stage :global(.sound) { animation: land 0.3s ease-out }

@keyframes toss { from { translate: 130px -70px; rotate: var(--spin, -330deg); scale: 0.5 } }
@keyframes land { from { scale: 1.25 } }
@keyframes fall { to { stroke-dashoffset: calc(var(--phase) * 1px - 30px) } }
@keyframes bob { to { translate: 0 -5px } }
@keyframes hop { to { translate: 0 -14px } }
@keyframes shudder { to { translate: 4px 0 } }

/* The dice cover the bottom of a narrow window. */
@media (width < 66rem) and (height >= 34rem) {
  .stage { scroll-margin-bottom: 15rem }
}

/* On a phone the caption goes beside the picture, so that a whole turn fits on the screen. */
@media (width < 42rem) {
  .stage { font-size: 0.78rem }
  .stage :global(.frame) { grid-template: auto / 45% 55%; align-items: stretch }
  .stage :global(.frame .comic) { height: 100%; min-height: 7.6rem }
  .stage :global(.frame figcaption) { position: static; border-top: none; border-inline-start: var(--outline); padding: 0.4em 0.55em }
  .stage :global(.frame .tag) { right: 57%; bottom: 2.3rem }
  .when { left: -0.3rem; font-size: 0.68rem }
  .tumble { inset: 0; aspect-ratio: auto; font-size: 2.4rem }
  .meter { padding: 0.15rem 0.6rem }
}
