.worker {
  display: grid;
  grid-template: "face name skills" auto "face tally break" auto / 2rem 4.6rem 1fr;
  align-content: center;
  align-items: center;
  column-gap: .4rem;
  border-bottom: 1px solid var(--rule);
  font-size: .74rem;
  line-height: 1.2;
  white-space: nowrap;
}

.face { grid-area: face; width: 2rem; height: 2rem }
.name { grid-area: name; font: 700 1rem/1.1 var(--font-heading) }
.skills { grid-area: skills; display: flex; gap: .1rem }
.skills span { display: grid; color: var(--machine) }
.skills :global(svg) { width: 1rem; height: 1rem; stroke-width: 2.3 }
.tally { grid-area: tally }
.break { grid-area: break }
.unit { color: var(--faded-ink) }

/* On a phone a card stands at the top of its worker's column. */
@media (max-width: 46rem) {
  .worker { display: flex; flex-direction: column; padding: .2rem 0 .25rem; border-right: 1px solid var(--rule); font-size: .72rem; line-height: .95rem }
  .face { width: min(2rem, 90%); height: auto }
  .name { font-size: min(.9rem, 30cqi / var(--crew)); line-height: 1.4 }
  .skills { flex: 1; flex-wrap: wrap; align-content: start; justify-content: center; gap: 1px }
  .skills :global(svg) { width: min(1rem, 32cqi / var(--crew)); height: auto }
  .unit { display: none }
}

/* The count of shifts is green or underlined once it's met, and red or reversed if it can't be. */
.met { color: var(--good) }
.stuck { color: var(--alarm) }
.met .unit, .stuck .unit { color: inherit }

@media (forced-colors: active) {
  .tally { forced-color-adjust: none; color: CanvasText }
  .tally .unit { color: inherit }
  .met b { text-decoration: underline 2px }
  .stuck { color: Canvas; background: CanvasText; box-shadow: 0 0 0 1px CanvasText }
}

/* The workers who can't take the stamp in hand fall back a little. */
.untrained .face { opacity: .5 }
.untrained .name { color: var(--faded-ink); font-weight: 400 }
