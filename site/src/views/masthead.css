header { display: flex; flex-wrap: wrap; align-items: center; gap: .5rem; min-height: 3.7rem; color: var(--chalk) }
h1 { margin: 0 auto 0 0; font-size: 1.5rem; letter-spacing: .01em }
nav { display: flex; gap: .35rem; margin-right: .5rem }

/* The rosters hang like a row of brass tallies, which shine once they're mended. */
a {
  display: grid;
  place-items: center;
  width: 2rem;
  height: 2rem;
  border: 1.5px solid #f3e8cf66;
  border-radius: 50%;
  color: var(--chalk);
  font-size: .9rem;
  font-weight: 700;
  text-decoration: none;
}

a:hover { border-color: var(--chalk) }
a.mended { border-color: #b9831f; color: #33230a; background: radial-gradient(circle at 35% 30%, #ffe9a0, #dca42f) }
a[aria-current] { box-shadow: 0 0 0 2px #1d2a2e, 0 0 0 4px var(--chalk) }
a:focus-visible, .on-wall:focus-visible { outline: 3px solid var(--brass); outline-offset: 4px }

.on-wall { border-color: #f3e8cf55; color: var(--chalk); background: #ffffff0d }
.on-wall:hover { background: #ffffff22 }
small { margin-left: auto; padding-left: 1rem; color: var(--faded-ink) }
.kicker { margin: .4rem .5rem .1rem }
.grade { display: grid; padding-block: .2rem; line-height: 1.25 }
.grade small { margin: 0; padding: 0 }

@media (max-width: 52rem) {
  header { gap: .55rem .35rem; padding: .6rem .3rem .9rem }
  h1 { font-size: clamp(1rem, 4.4vw, 1.5rem) }
  nav { flex: 0 0 100%; justify-content: space-between; order: 1; margin: 0 }
  .on-wall:not(.icon) { padding-inline: .5rem; font-size: .8rem }
}

@media (forced-colors: active) {
  a[aria-current] { border-color: LinkText; color: LinkText; background: Canvas; box-shadow: 0 0 0 2px Canvas, 0 0 0 4px CanvasText }
  a:focus-visible { outline-color: Highlight }
  a.mended { forced-color-adjust: none; border-color: Canvas; color: Canvas; background: LinkText }
}
