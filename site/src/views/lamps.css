.lamps { display: flex; flex-wrap: wrap; justify-content: center; gap: 2px; padding-top: .4rem }
.lamps :global(svg) { width: .75rem; height: .75rem }

span { display: grid; padding: 2px; border-radius: 4px; color: var(--machine); box-shadow: inset 0 0 0 1px var(--rule) }
.lit { color: var(--cream); background: var(--machine); box-shadow: none }

@media (max-width: 46rem) {
  .lamps { align-content: center; gap: 1px; padding: 0 0 0 2px }
  .lamps :global(svg) { width: .7rem; height: .7rem }
}

@media (forced-colors: active) {
  span { forced-color-adjust: none; color: CanvasText; box-shadow: none }
  .lit { color: Canvas; background: CanvasText }
}
