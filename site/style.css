@import "stet/look";

@palette { color: #9c3b25; gray: warm }

:root {
  --font-heading: "Iowan Old Style", "Palatino Linotype", Palatino, Georgia, "Liberation Serif", serif;
  --font-sans: -apple-system, "Segoe UI", Roboto, "Liberation Sans", sans-serif;
  --radius: 6px;

  --paper: #f7efdc;
  --ink: #33261c;
  --faded-ink: #6f604c;
  --pencil: #2f5f9c;
  --rule: #d9cbac;
  --strong-rule: #a8977a;
  --cream: #fffaf0;
  --chalk: #f3e8cf;
  --brass: #e9b949;
  --good: #2e6b3c;
  --alarm: #b8231b;
  --hatching: repeating-linear-gradient(135deg, #6f604c40 0 1.5px, transparent 1.5px 6px);

  /* What lies over what, from the bottom up. A square's fill or flag lies over its neighbors, and
     the keyboard's ring over those. The board scrolls under the cards and the slip, and on a phone
     it all scrolls under the stamps. */
  --layer-flagged: 1;
  --layer-ring: 2;
  --layer-pinned: 3;
  --layer-stamps: 4;
}

[data-machine=loom] { --machine: #2a7566 }
[data-machine=spinner] { --machine: #a5680c }
[data-machine=vat] { --machine: #4a4ba3 }
[data-machine=boiler] { --machine: #a83a52 }

html { background: #1d2a2e url(./bricks.svg) }
body { background: none }
h2, h3 { font-family: var(--font-heading) }
dialog.confirm { color: var(--ink); background: var(--paper) }

.paper {
  position: relative;
  border-radius: 3px;
  color: var(--ink);
  background: var(--paper);
  box-shadow: inset 0 0 3rem #b9935326, 0 .5rem 1.4rem #0007;
}

/* Each sheet of paper hangs from a brass pin. */
.paper::before {
  content: "";
  position: absolute;
  top: -.3rem;
  left: calc(50% - .4rem);
  width: .8rem;
  height: .8rem;
  border-radius: 50%;
  background: radial-gradient(circle at 35% 30%, #ffeeb0, #b9831f 70%);
  box-shadow: 0 2px 3px #0008;
}

.kicker { color: var(--primary-text); font-size: .72rem; font-weight: 700; letter-spacing: .14em; text-transform: uppercase }

/* A contrast theme's colors are meant to be read on its own background, and not on the bricks. */
@media (forced-colors: active) {
  :root { --hatching: repeating-linear-gradient(135deg, GrayText 0 1.5px, transparent 1.5px 7px) }
  html { background-image: none }
  .paper { outline: 1px solid }
}
