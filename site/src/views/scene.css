.scene {
  --zenith: #3b4675; --horizon: #eda56f; --hills: #5a5a72; --brick: #8c4432; --water: #3c6288;
  margin: 0;
  overflow: hidden;
  border: 5px solid #5a3a20;
  border-radius: 4px;
  background: #2c1b0f;
  box-shadow: 0 .5rem 1.4rem #0007;
}

[data-hour=day] { --zenith: #5d9fd0; --horizon: #e3eedc; --hills: #7ba277; --brick: #a9523a; --water: #4d8dbb }
[data-hour=night] { --zenith: #151d40; --horizon: #44518a; --hills: #303c58; --brick: #653229; --water: #25436b }

svg { display: block; width: 100%; height: auto }
svg * { transition: fill 1.4s, stop-color 1.4s, opacity 1.4s }

.zenith { stop-color: var(--zenith) }
.horizon { stop-color: var(--horizon) }
.stars, .moon { fill: #fff6d6; opacity: .75 }
.sun { fill: #ffe28a; opacity: 0 }
[data-hour=day] .sun { opacity: 1 }
[data-hour=day] :is(.stars, .moon) { opacity: 0 }

.far-hills { fill: var(--hills) }
.near-hills { fill: color-mix(in srgb, var(--hills) 65%, #10281c) }
.brick { fill: var(--brick) }
.shaded { fill: color-mix(in srgb, var(--brick) 80%, #000) }
.slate { fill: #2c2f3d }
.window { fill: #2a2230; stroke: #3b1d16; stroke-width: 1.5 }
.window.lit { fill: #ffd873 }

.water { fill: var(--water); opacity: .88 }
.ripple { stroke: #ffffff55; stroke-width: 1.5; stroke-dasharray: 18 42; stroke-linecap: round }
.smoke { fill: #f1ece4; opacity: 0; transform-box: fill-box; transform-origin: center }

@media (prefers-reduced-motion: no-preference) {
  .running .ripple { animation: flow 1.6s linear infinite }
  .running .smoke { animation: drift 4s calc(var(--puff) * 1s) ease-out infinite }
}

@keyframes flow { to { translate: 60px } }
@keyframes drift { from { opacity: .8; scale: .6 } to { translate: -70px -20px; scale: 2.4 } }

figcaption {
  --tile: 1.15rem;
  display: flex;
  flex-wrap: wrap;
  justify-content: center;
  gap: .1rem .9rem;
  margin: 0;
  padding: .35rem .5rem .45rem;
  color: var(--chalk);
  font: .95rem/1.25 var(--font-heading);
}

figcaption b { flex: 0 0 100%; color: var(--brass); text-align: center }
.operator { display: flex; align-items: center; gap: .3rem }
