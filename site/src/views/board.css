.board {
  --row: clamp(2.3rem, 21rem / var(--crew), 3.4rem);
  --tile: min(2.2rem, var(--row) - .45rem, 3.7cqi);
  display: grid;
  grid-template-columns: 11.2rem .7fr repeat(14, minmax(0, 1fr)) .7fr;
  user-select: none;
  -webkit-user-select: none;
}

[role=row] { display: contents }

.corner {
  align-self: center;
  color: var(--faded-ink);
  font-size: .7rem;
  letter-spacing: .12em;
  text-transform: uppercase;
}

[role=columnheader].corner { align-self: end; padding-bottom: .35rem }

/* A day's name is written once, across both of its shifts. */
.heading {
  position: relative;
  display: grid;
  justify-items: center;
  padding: 1.45rem 0 .3rem;
  border-bottom: 2px solid var(--ink);
  color: var(--faded-ink);
}

.heading :global(svg) { position: relative; width: .95rem; height: .95rem; pointer-events: none }

/* All of a heading can be pressed, and a tab round its sun or moon shows that it can. */
.heading button { position: absolute; inset: 0; width: 100%; min-height: 0; padding: 0; background: none; scroll-margin-bottom: calc(var(--slip-room) + .5rem); touch-action: manipulation }
.heading button:enabled { cursor: pointer }
.heading button:enabled::before { content: ""; position: absolute; inset: 1.25rem 2px 0; border-radius: 6px 6px 0 0; background: #e6d9b9 }
.heading button:enabled:hover::before { background: var(--rule) }
.heading.called button:enabled::before { background: var(--pencil) }
.heading.called { color: var(--cream) }

.day {
  position: absolute;
  inset: 0 -100% auto 0;
  color: var(--ink);
  font: 700 .95rem/1.4 var(--font-heading);
  text-align: center;
  pointer-events: none;
}

.heading.night .day { display: none }
.heading.echo .day { inset: .25rem 0 auto; font-size: .7rem }

.worker {
  display: grid;
  grid-template: "face name skills" auto "face tally break" auto / 2rem 4.6rem 1fr;
  align-content: center;
  align-items: center;
  column-gap: .4rem;
  border-bottom: 1px solid var(--rule);
  font-size: .74rem;
  line-height: 1.2;
  white-space: nowrap;
}

.face { grid-area: face; width: 2rem; height: 2rem }
.name { grid-area: name; font: 700 1rem/1.1 var(--font-heading) }
.skills { grid-area: skills; display: flex; gap: .1rem }
.skills span { display: grid; color: var(--machine) }
.skills :global(svg) { width: 1rem; height: 1rem; stroke-width: 2.3 }
.tally { grid-area: tally }
.break { grid-area: break }
.unit { color: var(--faded-ink) }
.tally.met, .tally.met .unit { color: var(--good) }
.tally.stuck, .tally.stuck .unit { color: var(--alarm) }

.cell {
  position: relative;
  display: grid;
  place-items: center;
  height: var(--row);
  border: solid var(--rule);
  border-width: 0 1px 1px 0;
  background-color: #fffbf0;
}

.cell.night { background-color: #eee9e0; border-right-color: var(--strong-rule) }
.cell.inked { background-color: #ebdfc3 }
.cell.now { background-color: #f9dc8c }
.cell.called { background-color: #d5e4f5 }
.cell.called.inked { background-color: #bccfe6 }
.cell.off { background-image: var(--hatching) }

.cell.blamed button { background: #e5483b40; box-shadow: inset 0 0 0 2.5px var(--alarm) }
.heading.short :global(svg) { border-radius: 50%; color: #fff; background: var(--alarm); box-shadow: 0 0 0 3px var(--alarm) }

.cell button {
  position: absolute;
  inset: 0;
  display: grid;
  place-items: center;
  width: 100%;
  min-height: 0;
  padding: 0;
  border-radius: 0;
  background: none;
  opacity: 1;
  scroll-margin: 10.5rem 0 calc(var(--slip-room) + .5rem);
  touch-action: manipulation;
}

.cell:not(.inked) button { cursor: pointer }

.preview { display: none; opacity: .35 }

.cell.dotted button::after { content: ""; position: absolute; inset: 0; outline: 2px dotted #8a6206; outline-offset: -4px }
.cell.advised button { z-index: var(--layer-flagged); background: #ffd94a70; box-shadow: 0 0 0 2.5px #c98f06 }
.advised .preview { display: block; opacity: .6 }

/* A square's own outline is kept for this ring, which lies over whatever its neighbors show. */
.board .cell button:focus-visible { z-index: var(--layer-ring); outline: 3px solid var(--pencil); outline-offset: -2px }

@media (hover: hover) {
  button:hover .preview { display: block }
}

/* The workers who can't take the stamp in hand fall back a little. */
.untrained .face { opacity: .5 }
.untrained .name { color: var(--faded-ink); font-weight: 400 }

.echo { --tile: min(1.3rem, 2.4cqi); opacity: .5 }
.cell.echo { background-color: transparent }
.worker + .echo { border-right: 2px dashed var(--ink) }
.cell.echo:last-child { border-right: 0; border-left: 2px dashed var(--ink) }

.lamps {
  display: flex;
  flex-wrap: wrap;
  justify-content: center;
  gap: 2px;
  padding-top: .4rem;
}

.lamps span { display: grid; padding: 2px; border-radius: 4px; color: var(--machine); box-shadow: inset 0 0 0 1px var(--rule) }
.lamps span.lit { color: var(--cream); background: var(--machine); box-shadow: none }
.lamps :global(svg) { width: .75rem; height: .75rem }

.key { display: none }

/* On a phone the roster is turned on its side, so that the week runs down the screen. */
@media (max-width: 46rem) {
  .board {
    --row: 2.25rem;
    --tile: min(1.9rem, (100cqi - 4.9rem) / var(--crew) - .2rem);
    grid-auto-flow: column;
    grid-template: auto 1.5rem repeat(14, var(--row)) 1.5rem / 2.7rem repeat(var(--crew), minmax(0, 1fr)) 2.2rem;
  }

  /* The cards stay in sight, just under the stamps. */
  .worker, .corner { position: sticky; top: 3.4rem; z-index: var(--layer-pinned); background: var(--paper) }

  .corner > span { display: none }
  [role].corner { align-self: stretch; align-content: end; padding-bottom: .25rem }
  .key { display: grid; font-size: .68rem; letter-spacing: 0; line-height: .95rem; text-transform: none }

  .heading { display: flex; align-items: center; justify-content: end; padding: 0 .2rem 0 0; border-bottom: 0; border-right: 2px solid var(--ink) }
  .heading :global(svg) { width: .75rem; height: .75rem }
  .heading button:enabled::before { inset: .45rem 0 .45rem auto; width: 1.1rem; border-radius: 6px 0 0 6px }
  .day { inset: 0 auto -100% 0; align-content: center; font-size: .78rem }
  .heading.echo .day { inset: 0 auto 0 0 }

  .worker { display: flex; flex-direction: column; padding: .2rem 0 .25rem; border-right: 1px solid var(--rule); font-size: .72rem; line-height: .95rem }
  .face { width: min(2rem, 90%); height: auto }
  .name { font-size: min(.9rem, 30cqi / var(--crew)); line-height: 1.4 }
  .skills { flex: 1; flex-wrap: wrap; align-content: start; justify-content: center; gap: 1px }
  .skills :global(svg) { width: min(1rem, 32cqi / var(--crew)); height: auto }
  .unit { display: none }

  .cell { height: auto }
  .cell.night { border-color: var(--rule); border-bottom-color: var(--strong-rule) }
  .echo { --tile: 1.1rem }
  .worker + .echo { border-right: 1px solid var(--rule); border-bottom: 2px dashed var(--ink) }
  .cell.echo:last-child { border: 0; border-top: 2px dashed var(--ink); border-right: 1px solid var(--rule) }

  .lamps { align-content: center; gap: 1px; padding: 0 0 0 2px }
  .lamps :global(svg) { width: .7rem; height: .7rem }
}

/* A short screen has no room to keep the cards in sight as well as the slip. */
@media (max-height: 30rem) {
  .worker, .corner { position: static }
  .cell button { scroll-margin-top: 0 }
}

/* A contrast theme has no tints, so each is replaced by a shape in the theme's own colors. */
@media (forced-colors: active) {
  .board button { border: 0 }

  .heading, .heading.called, .heading.short :global(svg), .cell, .tally, .lamps span { forced-color-adjust: none }

  .heading, .day { border-color: CanvasText; color: CanvasText }
  .heading button:enabled::before { background: none; box-shadow: inset 0 0 0 1px CanvasText }
  .heading button:enabled:hover::before { background: none; box-shadow: inset 0 0 0 2px Highlight }
  .heading.called { color: HighlightText }
  .heading.called button:enabled::before { background: Highlight; box-shadow: none }
  .heading.short :global(svg) { color: Canvas; background: CanvasText; box-shadow: 0 0 0 3px CanvasText }

  .tally, .tally.met { color: CanvasText }
  .tally.met b { text-decoration: underline 2px }
  .tally.stuck { color: Canvas; background: CanvasText; box-shadow: 0 0 0 1px CanvasText }
  .board .tally .unit { color: inherit }

  /* A day ends at a solid line, and its two shifts are parted by a dotted one. */
  .board [role=row] .cell { border-color: CanvasText; color: CanvasText; background-color: Canvas }
  .cell:not(.night, .echo) { border-right-style: dotted }

  /* Ink has a corner turned down, and a shift that's called or running lies between rails. */
  .cell.inked { background-image: linear-gradient(135deg, CanvasText var(--ink-corner, .45rem), transparent 0) }
  .cell.blamed { --ink-corner: .75rem }
  .cell.called { --rails: 4px }
  .cell.now { --rails: 2px }
  .cell.called, .cell.now { box-shadow: inset var(--rails) 0 Highlight, inset calc(-1 * var(--rails)) 0 Highlight }
  .echo { opacity: .8 }
  .echo :global(:not(.solid) > svg) { stroke-width: 3 }

  /* A fault's frame is dashed, so that it isn't taken for the ring. */
  .cell.blamed button { background: none; box-shadow: none }
  .cell.blamed button::after { content: ""; position: absolute; inset: 0; border: 3px dashed CanvasText }
  .cell.blamed button::before {
    content: "!";
    position: absolute;
    inset: 1px 1px auto auto;
    z-index: var(--layer-flagged);
    width: .8rem;
    border: solid Canvas;
    border-width: 0 0 1px 1px;
    color: Canvas;
    background: CanvasText;
    font: 900 .85rem/.9rem var(--font-sans);
    text-align: center;
  }

  .cell.advised button { background: Highlight; box-shadow: none }
  .cell.advised.blamed button { box-shadow: inset 0 0 0 4px Canvas }
  .cell.dotted button::after { outline-color: CanvasText; outline-offset: -5px }
  .cell.dotted.advised button::after { outline-color: HighlightText }
  .board [role=row] .cell button:focus-visible { outline: 4px solid CanvasText; box-shadow: 0 0 0 3px Canvas, inset 0 0 0 3px Canvas }
  .cell.blamed button:focus-visible::after { inset: 3px; border-width: 2px }

  /* A mark leaves room for what's drawn round it, and one that's only advised is part of the fill. */
  :is(.blamed, .advised) :global(.tile) { scale: .8 }
  .advised .preview { opacity: 1; --stamped: HighlightText; --under-stamp: transparent }

  .lamps span { color: CanvasText; box-shadow: none }
  .lamps span.lit { color: Canvas; background: CanvasText }
}

@media (forced-colors: active) and (max-width: 46rem) {
  .cell:not(.night, .echo) { border-right-style: solid; border-bottom-style: dotted }
  .cell.called, .cell.now { box-shadow: inset 0 var(--rails) Highlight, inset 0 calc(-1 * var(--rails)) Highlight }
}
