.stage {
  position: relative;
  border: 3px solid var(--ink);
  border-radius: 6px;
  background: var(--sheet);
  box-shadow: 5px 5px 0 #2b2a3d26;
}

.when {
  position: absolute;
  top: -0.6rem;
  left: -0.6rem;
  z-index: 1;
  padding: 0.1rem 0.6rem;
  border: var(--outline);
  background: var(--sunlight);
  font-size: 0.85rem;
  font-weight: 800;
  letter-spacing: 0.04em;
  text-transform: uppercase;
  rotate: -2deg;
}

.stage :global(figcaption) { min-height: 5.9rem }

.meter { display: flex; align-items: center; gap: 0.7rem; padding: 0.5rem 0.8rem; border-top: var(--outline) }
.meter strong { min-width: 6.2rem; font-size: 1.05rem; font-weight: 800 }
.gauge { flex: 1; height: 1rem; border: var(--outline); border-radius: 1rem; background: var(--raincoat); overflow: hidden }
.gauge div { height: 100%; background: var(--cloud); transition: width 0.7s }
.gauge.swollen div { background: #565e7e }

/* Only this panel moves. The diary's would be too much all at once. */
.stage :global(.rain) { animation: fall 0.45s linear infinite }
.stage :global(.cloud) { animation: bob 2.4s ease-in-out infinite alternate; transition: scale 0.7s }
.stage :global(.sulker[data-outcome="won"]) { animation: hop 0.28s ease-out 4 alternate }
.stage :global(.sulker[data-outcome="lost"]) { animation: shudder 0.09s 6 alternate }

@keyframes fall { to { stroke-dashoffset: calc(var(--phase) * 1px - 30px) } }
@keyframes bob { to { translate: 0 -5px } }
@keyframes hop { to { translate: 0 -14px } }
@keyframes shudder { to { translate: 4px 0 } }
