.toolbar { display: flex; flex-wrap: wrap; align-items: center; gap: .4rem }
.stamps { display: flex; gap: .15rem; margin-right: auto; padding: .2rem; border-radius: 9px; background: #e6d9b9 }
.tools { display: flex; align-items: center; gap: .1rem }

.stamp {
  --tile: 1.55rem;
  display: flex;
  align-items: center;
  gap: .3rem;
  width: auto;
  padding: .3rem .5rem .3rem .35rem;
  border-radius: 7px;
  font-size: .85rem;
  white-space: nowrap;
  cursor: pointer;
}

.stamp:hover { background: color-mix(in srgb, var(--cream) 50%, transparent) }
.stamp[aria-pressed=true] { background: var(--cream); box-shadow: 0 0 0 2px var(--ink), 0 2px 4px #0004 }
.eraser { width: var(--tile); height: var(--tile); padding: .2rem }

@container (max-width: 49rem) {
  .stamp { flex-direction: column; gap: .1rem; min-width: 3.6rem; padding: .3rem 0 .2rem; font-size: .7rem }
}

@media (max-width: 46rem) {
  .toolbar { display: contents }
  .tools { justify-content: end }

  /* The stamps stay in reach while the week scrolls by. */
  .stamps { position: sticky; top: 0; z-index: var(--layer-stamps); margin: 0; box-shadow: 0 2px 5px #3a2a1033 }
  .stamp { flex: 1; min-width: 0 }
}

/* On a short screen they scroll away, as the cards do. */
@media (max-height: 30rem) {
  .stamps { position: static }
}

@media (forced-colors: active) {
  .stamp[aria-pressed=true] { color: HighlightText; background: Highlight; box-shadow: none }
}
