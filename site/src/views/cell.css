/* Each look that a square can have is given in one place, with what it becomes on a phone, where the
   week runs downward, and in a contrast theme, where a shape takes the place of each tint. Where two
   looks set the same thing, the later one wins. */
.cell {
  --tint: #fffbf0;
  --line: var(--rule);
  --day-line: var(--strong-rule);
  --week-line: var(--ink);
  --wash: none;
  --frame: none;
  position: relative;
  display: grid;
  place-items: center;
  height: var(--row);
  border: solid var(--line);
  border-width: 0 1px 1px 0;
  background-color: var(--tint);

  @media (max-width: 46rem) { height: auto }
  @media (forced-colors: active) {
    --line: CanvasText;
    --day-line: CanvasText;
    --week-line: CanvasText;
    forced-color-adjust: none;
    color: CanvasText;
    background-color: Canvas;
  }
}

/* The button covers its square, with a wash over the tint and a frame round the mark. */
button {
  position: absolute;
  inset: 0;
  display: grid;
  place-items: center;
  width: 100%;
  min-height: 0;
  padding: 0;
  border-radius: 0;
  background: var(--wash);
  box-shadow: var(--frame);
  opacity: 1;
  scroll-margin: 10.5rem 0 calc(var(--slip-room) + .5rem);
  touch-action: manipulation;

  @media (max-height: 30rem) { scroll-margin-top: 0 }
  @media (forced-colors: active) { border: 0 }
}

.cell:not(.inked) button { cursor: pointer }

/* A blank shows the stamp in hand while the pointer is over it. */
.preview { display: none; opacity: .35 }
@media (hover: hover) { button:hover .preview { display: block } }

/* A day ends at a stronger line. In a contrast theme, its two shifts are parted by a dotted one. */
.night {
  --tint: #eee9e0;
  border-right-color: var(--day-line);

  @media (max-width: 46rem) { border-right-color: var(--line); border-bottom-color: var(--day-line) }
}

.cell:not(.night, .echo) {
  @media (forced-colors: active) { border-right-style: dotted }
  @media (forced-colors: active) and (max-width: 46rem) { border-right-style: solid; border-bottom-style: dotted }
}

/* A blank that's ruled out is hatched. */
.off { background-image: var(--hatching) }

/* Ink is darker, or has a corner turned down. */
.inked {
  --tint: #ebdfc3;

  @media (forced-colors: active) { background-image: linear-gradient(135deg, CanvasText var(--ink-corner, .45rem), transparent 0) }
}

/* A shift that's running or called is tinted, or lies between rails. */
.now { --tint: #f9dc8c; --rails: 2px }
.called { --tint: #d5e4f5; --rails: 4px }
.called.inked { --tint: #bccfe6 }

.now, .called {
  @media (forced-colors: active) { box-shadow: inset var(--rails) 0 Highlight, inset calc(-1 * var(--rails)) 0 Highlight }
  @media (forced-colors: active) and (max-width: 46rem) { box-shadow: inset 0 var(--rails) Highlight, inset 0 calc(-1 * var(--rails)) Highlight }
}

/* A mark that's at fault is red, or has a "!" and a frame that's dashed so as not to be taken for
   the ring. */
.blamed { --wash: #e5483b40; --frame: inset 0 0 0 2.5px var(--alarm) }

@media (forced-colors: active) {
  .blamed { --wash: none; --frame: none; --ink-corner: .75rem }
  .blamed :global(.tile) { scale: .8 }
  .blamed button::after { content: ""; position: absolute; inset: 0; border: 3px dashed CanvasText }
  .blamed button:focus-visible::after { inset: 3px; border-width: 2px }
  .blamed button::before {
    content: "!";
    position: absolute;
    inset: 1px 1px auto auto;
    z-index: var(--layer-flagged);
    width: .8rem;
    border: solid Canvas;
    border-width: 0 0 1px 1px;
    color: Canvas;
    background: CanvasText;
    font: 900 .85rem/.9rem var(--font-sans);
    text-align: center;
  }
}

/* A hint's square is yellow, or is filled in, with the mark that's advised as part of the fill. */
.advised { --wash: #ffd94a70; --frame: 0 0 0 2.5px #c98f06 }
.advised button { z-index: var(--layer-flagged) }
.advised .preview { display: block; opacity: .6 }

@media (forced-colors: active) {
  .advised { --wash: Highlight; --frame: none }
  .advised.blamed { --frame: inset 0 0 0 4px Canvas }
  .advised :global(.tile) { scale: .8 }
  .advised .preview { opacity: 1; --stamped: HighlightText; --under-stamp: transparent }
}

/* The openings that a hint has weighed up are dotted. */
.dotted button::after { content: ""; position: absolute; inset: 0; outline: 2px dotted #8a6206; outline-offset: -4px }

@media (forced-colors: active) {
  .dotted button::after { outline-color: CanvasText; outline-offset: -5px }
  .dotted.advised button::after { outline-color: HighlightText }
}

/* A button's own outline is kept for the keyboard's ring, which shows on every look above. */
button:focus-visible {
  z-index: var(--layer-ring);
  outline: 3px solid var(--pencil);
  outline-offset: -2px;

  @media (forced-colors: active) { outline: 4px solid CanvasText; box-shadow: 0 0 0 3px Canvas, inset 0 0 0 3px Canvas }
}

/* An echo is faded, and a dashed line parts it from the week. */
.echo {
  --tile: min(1.3rem, 2.4cqi);
  --tint: transparent;
  opacity: .5;

  @media (max-width: 46rem) { --tile: 1.1rem }
}

.echo:not(:last-child) {
  border-right: 2px dashed var(--week-line);

  @media (max-width: 46rem) { border-right: 1px solid var(--line); border-bottom: 2px dashed var(--week-line) }
}

.echo:last-child {
  border-right: 0;
  border-left: 2px dashed var(--week-line);

  @media (max-width: 46rem) { border: 0; border-top: 2px dashed var(--week-line); border-right: 1px solid var(--line) }
}

@media (forced-colors: active) {
  .echo { opacity: .8 }
  .echo :global(:not(.solid) > svg) { stroke-width: 3 }
}
