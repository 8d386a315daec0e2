.tile {
  display: grid;
  place-items: center;
  width: var(--tile, 2rem);
  height: var(--tile, 2rem);
  border-radius: 22%;
  flex: none;
}

.tile :global(svg) { width: 66%; height: 66% }

.machine {
  color: var(--machine);
  background: color-mix(in srgb, var(--machine) 13%, var(--cream));
  box-shadow: inset 0 0 0 1.5px var(--machine);
  transition: color .5s, background-color .5s;
}

@media (prefers-reduced-motion: no-preference) {
  .tile:not(.solid) { animation: stamp .14s ease-out }
}

@keyframes stamp { from { scale: 1.35; rotate: -6deg } }

.machine.solid { color: var(--cream); background: var(--machine) }
.duty { color: var(--ink); background: var(--cream); border: 1.5px dashed var(--ink); border-radius: 50% }
.rest { color: var(--pencil) }
.rest.solid { color: var(--faded-ink) }

/* Ink is solid, as it is in the usual colors, and the player's own marks are in outline. */
@media (forced-colors: active) {
  .tile { forced-color-adjust: none }
  .machine, .duty, .rest { border-color: currentColor; color: var(--stamped, LinkText); background: var(--under-stamp, Canvas) }
  .machine { box-shadow: inset 0 0 0 1.5px currentColor }
  .machine.solid { color: Canvas; background: CanvasText; box-shadow: none }
  .rest.solid { color: CanvasText; background: none }
  .rest.solid :global(svg) { stroke-width: 6 }
}
