.roll-call { flex: 1 0 100%; display: grid; grid-template-columns: minmax(0, 1fr) auto; align-items: center; gap: .2rem .5rem }
.roll-call:not(:first-child) { padding-top: .4rem; border-top: 1px solid var(--rule) }

.switches { display: flex; flex-wrap: wrap; gap: 0 1.1rem }
label { display: flex; align-items: center; gap: .4rem; min-height: 2.25rem; font: .9rem var(--font-sans); white-space: nowrap; cursor: pointer }
input:checked { background-color: var(--machine) }

.answer { grid-column: 1 / -1; display: flex; flex-wrap: wrap; align-items: center; gap: .3rem .9rem }
.words { flex: 1 1 12rem }
.roll-text { margin: 0; font-weight: 700 }

/* The slip grows upward here, so the switches go last, where they stay under the thumb. */
@media (max-width: 46rem) {
  .answer { order: -1; justify-content: center; column-gap: .6rem }
  .switches { flex-wrap: nowrap; gap: 0 }
  label { flex: 0 1 4.5rem; flex-direction: column; justify-content: center; gap: .1rem; min-height: 2.75rem; font-size: .8rem }
}
