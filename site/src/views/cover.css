.cover { flex: none; max-width: 100%; height: auto; overflow: visible }
line { stroke: var(--machine); stroke-width: 2.5; stroke-linecap: round }
.plate { color: var(--cream) }
.plate rect { fill: var(--machine) }
text { text-anchor: middle }
.who { fill: var(--ink); font: 700 12px var(--font-heading) }
.missing { fill: none; stroke: var(--alarm); stroke-width: 1.5; stroke-dasharray: 4 3 }
.query { fill: var(--alarm); font: 700 18px var(--font-heading) }
.absences { margin: .2rem 0 0; color: var(--faded-ink); font: .84rem/1.35 var(--font-sans) }

/* A browser doesn't force a drawing's colors. Each machine's lines keep a trace of its own. */
@media (forced-colors: active) {
  line { stroke: color-mix(in srgb, var(--machine) 60%, CanvasText) }
  .plate { color: Canvas }
  .plate rect, .who, .query { fill: CanvasText }
  .missing { stroke: CanvasText }
}
