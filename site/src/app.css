.wall { max-width: 86rem; margin: 0 auto; padding: 0 1.25rem 2rem; background: none }

.desk { display: grid; grid-template-columns: minmax(0, 1fr) 22.5rem; gap: 1.1rem; align-items: start }

.loading { display: grid; place-items: center; min-height: 60vh }
.loading p { display: flex; align-items: center; gap: .7rem; padding: 1.5rem 2rem; font: 1.15rem var(--font-heading) }

.roster {
  /* The slip grows no taller than this, and a square is scrolled that far clear of the bottom. */
  --slip-room: min(14rem, 50svh);
  container-type: inline-size;
  display: grid;
  grid-template-columns: minmax(0, 1fr);
  gap: .8rem;
  padding: 1.1rem 1.3rem;

  /* The teapot's ring never quite came out. */
  background-image:
    radial-gradient(circle at calc(100% - 4.5rem) 1.6rem, transparent 3.5rem, #a9702a1c 3.6rem 3.85rem, transparent 3.95rem),
    radial-gradient(circle at calc(100% - 4.1rem) 1.9rem, #a9702a08 3.55rem, #a9702a14 3.65rem 3.75rem, transparent 3.85rem);
}

.roster:has(:global(.roll-call)) { --slip-room: min(26rem, 50svh) }

hgroup { display: grid; gap: .1rem }
hgroup * { margin: 0 }
hgroup .kicker { text-wrap: balance }
h2 { font-size: 1.7rem; line-height: 1.15 }
.story { max-width: 52rem; color: var(--ink); font: 1.05rem/1.35 var(--font-heading) }

aside { display: grid; gap: 1.1rem }

@media (max-width: 69rem) {
  .desk { grid-template-columns: minmax(0, 1fr) }
  aside { grid-template-columns: repeat(auto-fit, minmax(min(19rem, 100%), 1fr)); align-items: start }

  /* The remarks are needed for solving, so they come straight after the roster. */
  aside > :global(figure) { order: 1 }
}

@media (max-width: 46rem) {
  .wall { padding: 0 .35rem 1rem }
  .roster { --slip-room: min(18rem, 50svh); gap: .6rem; padding: .9rem .45rem .6rem }
  hgroup { padding: 0 .3rem }
  h2 { font-size: 1.45rem }
  .story { font-size: .97rem }
}
