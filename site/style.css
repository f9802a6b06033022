@import "stet/look";
@import "./comic.css";

@palette { color: #3f4f8f; gray: warm }

/* The page is a comic on newsprint, so it stays light whatever the device prefers. */
:root {
  --paper: #faf1dc;
  --sheet: #fffdf6;
  --ink: #2b2a3d;
  --faint-ink: #5f5c70;
  --rule: #dccfae;
  --raincoat: #ffc933;
  --sunlight: #fff0b8;
  --cloud: #8894b3;
  --mist: #e3e8f4;
  --good: #1c7347;
  --good-wash: #d3f0d6;
  --bad: #b5302f;
  --bad-wash: #fde0d8;
  --outline: 2px solid var(--ink);
  --radius: 10px;
  --font-sans: ui-rounded, "Nunito", "Trebuchet MS", "Liberation Sans", sans-serif;
  --font-heading: var(--font-sans);
  --font-story: Georgia, "Liberation Serif", serif;

  /* What lies over what. A notice covers the rest of the page, but never Hint or Roll. */
  --layer-raised: 1;
  --layer-notices: 2;
  --layer-controls: 3;
}

html { background: var(--paper) }

body {
  min-height: 100dvh;
  color: var(--ink);
  background: radial-gradient(#eadfc2 1px, transparent 1.3px) 0 0 / 12px 12px, var(--paper);
}

h1, h2, h3, p, figure { margin: 0 }
h2 { font-size: 1.05rem; font-weight: 800 }
:focus-visible { outline: 3px solid #2f5fe0; outline-offset: 2px }

/* Whatever belongs to a die takes its colors from these. */
[data-die="cherry"] { --die: #d93a47; --die-wash: #ffe1de }
[data-die="pear"] { --die: #4c8a22; --die-wash: #e6f4cd }
[data-die="plum"] { --die: #8250c4; --die-wash: #ecdffb }

.step { display: flex; align-items: center; gap: 0.45rem }

.step-number {
  display: grid;
  place-items: center;
  width: 1.45rem;
  height: 1.45rem;
  border-radius: 50%;
  color: var(--sheet);
  background: var(--ink);
  font-size: 0.85rem;
}

.this-turn { font-size: 0.88rem; font-weight: 800 }

/* A card that can be picked up. */
.tile {
  width: 100%;
  height: auto;
  border: var(--outline);
  border-radius: var(--radius);
  color: var(--ink);
  background: var(--sheet);
  text-align: start;
  white-space: normal;
  cursor: pointer;
  transition: translate 0.12s, box-shadow 0.12s, background-color 0.12s;
}

.tile:hover { box-shadow: 2px 2px 0 var(--ink) }
.tile[aria-pressed="true"] { translate: -2px -2px; box-shadow: 4px 4px 0 var(--ink) }

dialog { border: 3px solid var(--ink); color: var(--ink); background: var(--sheet); box-shadow: 6px 6px 0 #2b2a3d55 }
dialog .primary { border: var(--outline); color: var(--ink); background: var(--raincoat); font-weight: 800 }

.tag {
  padding: 0.05rem 0.45rem;
  border-radius: 1rem;
  background: var(--mist);
  font-size: 0.75rem;
  font-weight: 700;
  white-space: nowrap;
}

.tag.good { color: var(--good); background: var(--good-wash) }
.tag.bad { color: var(--bad); background: var(--bad-wash) }

@media (prefers-reduced-motion: reduce) {
  *, ::before, ::after { animation: none !important; transition: none !important }
}
