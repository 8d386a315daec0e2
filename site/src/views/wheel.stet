// The week as a water wheel, with a ring for each machine and a sector for each shift.
// It's drawn around the origin, and the week begins at the top and goes clockwise.
import math { tau }
import ../play/desk
import ../play/running
import ../rules/mill { Machine }
import ../rules/roster
import ../rules/week { Shift, shift_count, shifts }
import ../words/names

const rings_radius = 104.0
const rings_depth = 76.0
const widest_ring = 30.0
const sector_degrees = 360.0 / F64(shift_count)

pub view Wheel() {
  machines = desk.puzzle.mill.machines
  width = min(widest_ring, rings_depth / F64(machines.size))

  <g
    class="wheel"
    class.turning={running.shifts_begun > 0}
    style.--turn="{F64(running.shifts_begun) * sector_degrees}deg"
  >
    <Frame/>
    for index, machine in machines key index {
      outer = rings_radius - F64(index) * width
      for shift in shifts {
        <Bucket shift={shift} machine={machine} inner={outer - width} outer={outer}/>
      }
    }
    <path
      class="now"
      data-shift={running.now}
      d={sector(running.now, rings_radius - F64(machines.size) * width, rings_radius)}
    />
  </g>
}

view Frame() {
  for shift in shifts {
    <g transform="rotate({F64(shift) * sector_degrees})">
      <path class="paddle" d="M-4-116v-16h8v16z"/>
      if not names.is_night(shift) { <path class="spoke" d="M0 0V-110"/> }
    </g>
  }
  <circle class="rim" r="113"/>
  for shift in shifts if names.is_night(shift) {
    <text class="weekday" y="-109" transform="rotate({F64(shift) * sector_degrees})">
      {names.short_day(shift)}
    </text>
  }
  <circle class="hub" r="17"/>
  <rect class="axle" x="-5" y="-5" width="10" height="10"/>
}

view Bucket(shift: Shift, machine: Machine, inner: F64, outer: F64) {
  live operators = roster.operators(desk.puzzle.mill, desk.sheet, shift, machine)

  (x, y) = point(F64(shift) + 0.5, (inner + outer) / 2.0)

  <g
    class="bucket"
    class.full={@operators.size == 1}
    class.crowded={@operators.size > 1}
    data-machine={machine.name}
  >
    <path d={sector(shift, inner, outer)}/>
    <text x={x} y={y}>
      match @operators {
        [] => {}
        [only] => "{names.initial(only)}"
        else => "!"
      }
    </text>
  </g>
}

// `position` is counted in shifts from the start of the week.
fn point(position: F64, radius: F64) -> (F64, F64) {
  angle = position / F64(shift_count) * tau
  (radius * angle.sin(), -radius * angle.cos())
}

fn sector(shift: Shift, inner: F64, outer: F64) -> Text {
  (start, end) = (F64(shift), F64(shift + 1))
  outer_arc = "M{corner(start, outer)}A{outer} {outer} 0 0 1 {corner(end, outer)}"
  "{outer_arc}L{corner(end, inner)}A{inner} {inner} 0 0 0 {corner(start, inner)}z"
}

fn corner(position: F64, radius: F64) -> Text {
  (x, y) = point(position, radius)
  "{x.to_fixed(2)} {y.to_fixed(2)}"
}
