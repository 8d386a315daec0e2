.wall { max-width: 86rem; margin: 0 auto; padding: 0 1.25rem 2rem; background: none }

.masthead { display: flex; align-items: center; gap: .5rem; min-height: 3.6rem; color: var(--chalk) }
.masthead h1 { margin: 0 auto 0 0; font-size: 1.45rem; letter-spacing: .01em }

main { display: grid; grid-template-columns: minmax(0, 1fr) 22.5rem; gap: 1.1rem; align-items: start }

.roster { container-type: inline-size; display: grid; gap: .8rem; padding: 1.1rem 1.3rem }

hgroup { display: grid; gap: .1rem }
hgroup * { margin: 0 }
h2 { font-size: 1.7rem; line-height: 1.15 }
.story { max-width: 52rem; color: var(--ink); font: 1.05rem/1.35 var(--font-heading) }

aside { display: grid; gap: 1.1rem }
