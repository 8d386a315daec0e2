// The slip under the roster, which says how things stand.
import icons { Icon }
import ../play/desk
import ../rules/troubles { Trouble }
import ../rules/week { shift_count }
import ../words/warnings
import ./cover { Absences, Cover }

// One slip can set off a long chain of warnings, and the first few are the useful ones.
const most_warnings = 3

pub view Note() {
  <div class="note" role="status" class.alarm={not desk.warnings.is_empty()}>
    if desk.warnings.is_empty() { <Progress/> } else { <Warnings/> }
  </div>
}

view Progress() {
  places = desk.puzzle.mill.machines.size * shift_count

  <Icon name={icons.stamp} class="sign"/>
  <p class="progress">
    <b>"{desk.places_filled} of {places} places filled. "</b>
    "Pick up a stamp, then press a square. Hatched squares are ruled out already, and you can leave rests blank."
  </p>
}

view Warnings() {
  shown = desk.warnings[..min(most_warnings, desk.warnings.size)]
  drawn = shown.find_where(trouble => trouble is :short(_))

  if drawn is some(index) and shown[index] is :short(shortage) {
    <Cover shift={shortage.shift} machines={shortage.machines}/>
  } else {
    <Icon name={icons.triangle_alert} class="sign"/>
  }
  <ul>
    for index, trouble in shown key index {
      <Warning trouble={trouble} is_explained={drawn == index}/>
    }
    if desk.warnings.size > shown.size {
      <li class="more">"And {desk.warnings.size - shown.size} more."</li>
    }
  </ul>
}

view Warning(trouble: Trouble, is_explained: Bool) {
  <li>
    <p class="warning-text">{warnings.describe(desk.puzzle.mill, desk.sheet, trouble)}</p>
    if is_explained and trouble is :short(shortage) {
      <Absences shift={shortage.shift} machines={shortage.machines}/>
    }
  </li>
}
