// Once the roster is mended, the mill runs through it, week after week.
import ../rules/week { Shift, shift_count }
import ./desk
import ./hand

// wheel.css takes the same time to turn the wheel by one shift.
const shift_length = 2400ms

pub var shifts_begun = 0

// The shift that the mill is on, or the one that the player is at while it stands still.
pub live now: Shift = if @shifts_begun > 0 {
  (@shifts_begun - 1) % shift_count
} else {
  hand.cursor.shift
}

task run {
  restart on desk.is_finished, desk.chosen

  @shifts_begun = 0
  if not desk.is_finished or Window.matches_media("(prefers-reduced-motion: reduce)") { return }

  // The wheel has to be drawn at rest first, or it would have no position to turn from.
  await sleep(400ms)
  loop {
    @shifts_begun += 1
    await sleep(shift_length)
  }
}
