/* On a phone the headings run down the side of the board. */
.heading {
  position: relative;
  display: grid;
  justify-items: center;
  padding: 1.45rem 0 .3rem;
  border-bottom: 2px solid var(--ink);
  color: var(--faded-ink);

  @media (max-width: 46rem) { display: flex; align-items: center; justify-content: end; padding: 0 .2rem 0 0; border-bottom: 0; border-right: 2px solid var(--ink) }
  @media (forced-colors: active) { forced-color-adjust: none; border-color: CanvasText; color: CanvasText }
}

.heading :global(svg) {
  position: relative;
  width: .95rem;
  height: .95rem;
  pointer-events: none;

  @media (max-width: 46rem) { width: .75rem; height: .75rem }
}

/* A day's name is written once, across both of its shifts. */
.day {
  position: absolute;
  inset: 0 -100% auto 0;
  color: var(--ink);
  font: 700 .95rem/1.4 var(--font-heading);
  text-align: center;
  pointer-events: none;

  @media (max-width: 46rem) { inset: 0 auto -100% 0; align-content: center; font-size: .78rem }
  @media (forced-colors: active) { color: CanvasText }
}

.night .day { display: none }

/* All of a heading can be pressed, and a tab round its sun or moon shows that it can. */
button { position: absolute; inset: 0; width: 100%; min-height: 0; padding: 0; background: none; scroll-margin-bottom: calc(var(--slip-room) + .5rem); touch-action: manipulation }
button:enabled { cursor: pointer }
button:enabled::before { content: ""; position: absolute; inset: 1.25rem 2px 0; border-radius: 6px 6px 0 0; background: #e6d9b9 }
button:enabled:hover::before { background: var(--rule) }

@media (max-width: 46rem) {
  button:enabled::before { inset: .45rem 0 .45rem auto; width: 1.1rem; border-radius: 6px 0 0 6px }
}

@media (forced-colors: active) {
  button { border: 0 }
  button:enabled::before { background: none; box-shadow: inset 0 0 0 1px CanvasText }
  button:enabled:hover::before { background: none; box-shadow: inset 0 0 0 2px Highlight }
}

/* A called shift's tab is filled in, even under the pointer. */
.called { color: var(--cream) }
.called button:enabled::before { background: var(--pencil) }

@media (forced-colors: active) {
  .called { color: HighlightText }
  .called button:enabled::before { background: Highlight; box-shadow: none }
}

/* A shift that's short has its sun or moon on a disc. */
.short :global(svg) {
  border-radius: 50%;
  color: #fff;
  background: var(--alarm);
  box-shadow: 0 0 0 3px var(--alarm);

  @media (forced-colors: active) { forced-color-adjust: none; color: Canvas; background: CanvasText; box-shadow: 0 0 0 3px CanvasText }
}

/* An echo's heading is as faded as its squares, and has its day's name to itself. */
.echo {
  opacity: .5;

  @media (forced-colors: active) { opacity: .8 }
}

.echo .day {
  inset: .25rem 0 auto;
  font-size: .7rem;

  @media (max-width: 46rem) { inset: 0 auto 0 0 }
}
