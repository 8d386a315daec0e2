/* The board's grid and its corners. Each part that's in it has a sheet of its own. */
.board {
  --row: clamp(2.3rem, 21rem / var(--crew), 3.4rem);
  --tile: min(2.2rem, var(--row) - .45rem, 3.7cqi);
  display: grid;
  grid-template-columns: 11.2rem .7fr repeat(14, minmax(0, 1fr)) .7fr;
  user-select: none;
  -webkit-user-select: none;
}

[role=row] { display: contents }

.corner {
  align-self: center;
  color: var(--faded-ink);
  font-size: .7rem;
  letter-spacing: .12em;
  text-transform: uppercase;
}

[role=columnheader] { align-self: end; padding-bottom: .35rem }

.key { display: none }

/* On a phone the roster is turned on its side, so that the week runs down the screen. */
@media (max-width: 46rem) {
  .board {
    --row: 2.25rem;
    --tile: min(1.9rem, (100cqi - 4.9rem) / var(--crew) - .2rem);
    grid-auto-flow: column;
    grid-template: auto 1.5rem repeat(14, var(--row)) 1.5rem / 2.7rem repeat(var(--crew), minmax(0, 1fr)) 2.2rem;
  }

  /* The cards stay in sight, just under the stamps. */
  .corner, .board :global(.worker) { position: sticky; top: 3.4rem; z-index: var(--layer-pinned); background: var(--paper) }

  .corner { align-self: stretch; align-content: end; padding-bottom: .25rem }
  .corner > span { display: none }
  .key { display: grid; font-size: .68rem; letter-spacing: 0; line-height: .95rem; text-transform: none }
}

/* A short screen has no room to keep the cards in sight as well as the slip. */
@media (max-height: 30rem) {
  .corner, .board :global(.worker) { position: static }
}
