.wheel { rotate: calc(-1 * var(--turn)) }
.turning, .turning .bucket text { transition: rotate 2.4s linear }

.paddle { fill: #6b4526; stroke: #2c1b0f }
.spoke { stroke: #5a3a20; stroke-width: 7 }
.rim { fill: none; stroke: #7b5130; stroke-width: 18 }
.hub { fill: #7b5130; stroke: #2c1b0f; stroke-width: 2 }
.axle { fill: #2c1b0f }

text { fill: var(--cream); font-family: var(--font-heading); font-weight: 700; text-anchor: middle }
.weekday { font-size: 12px; letter-spacing: .08em; text-transform: uppercase }

.bucket path { fill: #1d130cd9; stroke: #4a2f19; stroke-width: 2; transition: fill .4s }
.full path { fill: var(--machine) }
.crowded path { fill: var(--alarm) }

/* The initials turn back as the wheel turns, so they always stay upright. */
.bucket text {
  font-size: 12.5px;
  dominant-baseline: central;
  rotate: var(--turn);
  transform-box: fill-box;
  transform-origin: center;
}

.now { fill: none; stroke: var(--brass); stroke-width: 2.5; stroke-linejoin: round }
