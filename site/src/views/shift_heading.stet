// The heading over each shift, which opens its roll call.
import icons { Icon }
import ../play/desk
import ../play/hand
import ../rules/week { Shift }
import ../words/names

pub view ShiftHeading(shift: Shift) {
  is_called = desk.called?.shift == shift

  <div
    role="columnheader"
    class="heading"
    class.night={names.is_night(shift)}
    class.short={desk.warnings.any(
      trouble => trouble is :short(shortage) and shortage.shift == shift
    )}
    class.called={is_called}
    aria-label={names.shift_label(shift)}
  >
    // Tab passes it by, since the board is a single stop and C does the same from any square.
    <button
      id="heading-{shift}"
      class="plain"
      tabindex="-1"
      aria-label="Roll call for {names.shift_label(shift)}"
      aria-expanded={is_called}
      disabled={desk.is_finished}
      on.click={hand.call_roll(shift, "heading-{shift}")}
    ></button>
    <ShiftName shift={shift}/>
  </div>
}

// The heading over the echoes beyond an end of the week.
pub view EchoHeading(shift: Shift) {
  <div class="heading echo" aria-hidden="true"><ShiftName shift={shift}/></div>
}

view ShiftName(shift: Shift) {
  <span class="day">{names.short_day(shift)}</span>
  <Icon name={if names.is_night(shift) { icons.moon } else { icons.sun }}/>
}
