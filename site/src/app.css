.wall { max-width: 86rem; margin: 0 auto; padding: 0 1.25rem 2rem; background: none }

.desk { display: grid; grid-template-columns: minmax(0, 1fr) 22.5rem; gap: 1.1rem; align-items: start }

.loading { display: grid; place-items: center; min-height: 60vh }
.loading p { display: flex; align-items: center; gap: .7rem; padding: 1.5rem 2rem; font: 1.15rem var(--font-heading) }

.roster { container-type: inline-size; display: grid; gap: .8rem; padding: 1.1rem 1.3rem }

hgroup { display: grid; gap: .1rem }
hgroup * { margin: 0 }
h2 { font-size: 1.7rem; line-height: 1.15 }
.story { max-width: 52rem; color: var(--ink); font: 1.05rem/1.35 var(--font-heading) }

aside { display: grid; gap: 1.1rem }
