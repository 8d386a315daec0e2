// A picture of the mill, which lights up as it's staffed and runs once the roster is mended.
import ../play/desk
import ../play/running
import ../rules/mill { Machine }
import ../rules/roster
import ../rules/week { shifts }
import ../words/names
import ./symbols { Tile }
import ./wheel { Wheel }

const stars = [
  (12, 60), (62, 30), (96, 16), (150, 30), (196, 12), (238, 36), (14, 88), (276, 14), (348, 30),
]

pub view Scene() {
  hour = if running.shifts_begun == 0 {
    "dusk"
  } else if names.is_night(running.now) {
    "night"
  } else {
    "day"
  }

  label = if desk.is_finished { "The mill, running" } else { "The mill, standing still" }

  <figure class="scene" class.running={desk.is_finished} data-hour={hour}>
    <svg viewBox="0 0 360 316" role="img" aria-label={label}>
      <Landscape/>
      <Building/>
      <g transform="translate(140 161)"><Wheel/></g>
      <River/>
    </svg>
    <figcaption>
      <b>{names.shift_label(running.now)}</b>
      for machine in desk.puzzle.mill.machines { <Operator machine={machine}/> }
    </figcaption>
  </figure>
}

view Operator(machine: Machine) {
  operators = roster.operators(desk.puzzle.mill, desk.sheet, running.now, machine)

  <span class="operator">
    <Tile mark={:runs(machine)} is_solid={true}/>
    <span class="sr-only">"{machine.label}: "</span>
    if operators.is_empty() { "?" } else { {names.crew(operators)} }
  </span>
}

view Landscape() {
  <defs>
    <linearGradient id="sky" x2="0" y2="1">
      <stop class="zenith" offset="0"/>
      <stop class="horizon" offset=".75"/>
    </linearGradient>
  </defs>
  <rect width="360" height="316" fill="url(#sky)"/>
  <g class="stars">
    for i, (x, y) in stars key i { <circle cx={x} cy={y} r="1.2"/> }
  </g>
  <circle class="sun" cx="30" cy="32" r="17"/>
  <path class="moon" d="M34 16a16 16 0 1 0 10 24 14 14 0 0 1-10-24"/>
  <path class="far-hills" d="M0 168q50-42 110-14t120-4 130 6v160H0z"/>
  <path class="near-hills" d="M0 226q70-36 150-6t210-10v106H0z"/>
}

// There's a window for each shift, with a floor for each day, and it's lit if the shift is staffed.
view Building() {
  for puff in 0..4 {
    <circle class="smoke" cx="331" cy="26" r="7" style.--puff={puff}/>
  }
  <path class="brick shaded" d="M321 100l3-70h14l3 70z"/>
  <rect class="slate" x="321" y="26" width="20" height="6"/>
  <rect class="brick" x="196" y="92" width="156" height="210"/>
  <path class="slate" d="M188 94l22-30h128l22 30z"/>
  for shift in shifts {
    (x, y) = (286 + shift % 2 * 30, 104 + shift / 2 * 25)
    <path
      class="window"
      class.lit={roster.is_staffed(desk.puzzle.mill, desk.sheet, shift)}
      d="M{x} {y + 18}v-12q10-10 20 0v12zm10 0v-17m-10 9h20"
    />
  }
}

view River() {
  <rect class="water" y="284" width="360" height="32"/>
  for row in 0..3 {
    <path class="ripple" d="M{-120 + row * 17} {291 + row * 9}h540"/>
  }
}
