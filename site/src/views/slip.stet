// The slip under the roster, which says how things stand.
import icons { Icon }
import ../play/desk
import ../play/shelf
import ../rules/advice { Advice }
import ../rules/troubles { Trouble }
import ../rules/week { shift_count }
import ../words/explanations
import ../words/warnings
import ./cover { Absences, Cover }
import ./roll_call { Roll }

// One mistake can set off a long chain of warnings, and the first few are the useful ones.
const most_warnings = 3

pub view Slip() {
  // Tab stops here, so that the arrows can scroll a slip that's too long for the screen.
  <div class="slip" role="status" tabindex="0">
    if desk.is_finished {
      <Finished/>
    } else if desk.hint is some(advice) {
      <Hint advice={advice}/>
    } else if not desk.warnings.is_empty() {
      <Warnings/>
    } else if desk.called is none {
      <Progress/>
    }
    if desk.called is some(call) { <Roll call={call}/> }
  </div>
}

view Finished() {
  help = if desk.hints_asked == 0 {
    "without a hint"
  } else {
    "with {desk.hints_asked.with_noun("hint", "hints")}"
  }

  <Icon name={icons.badge_check} class="sign"/>
  <p class="words verdict"><b>"The roster is back on the wall. "</b> "You mended it {help}."</p>
  <div class="buttons">
    <button class="primary" on.click={shelf.go_on_from(desk.chosen)}>
      "Next roster" <Icon name={icons.arrow_right}/>
    </button>
  </div>
}

view Hint(advice: Advice) {
  text = explanations.explain(desk.puzzle.mill, desk.sheet, advice)

  if advice is :step(hint) and hint.reason is :group(shift, machines) {
    <Cover shift={shift} machines={machines}/>
    <div class="words">
      <p class="hint-text">{text}</p>
      <Absences shift={shift} machines={machines}/>
    </div>
  } else {
    <Icon name={icons.lightbulb} class="sign"/>
    <p class="words hint-text">{text}</p>
  }
  <div class="buttons">
    <button on.click={desk.follow_hint()}>
      if advice is :rub_out(_) { "Rub out" } else { "Stamp it in" }
    </button>
    <button class="ghost icon" aria-label="Put the hint away" on.click={desk.put_away()}>
      <Icon name={icons.x}/>
    </button>
  </div>
}

view Progress() {
  places = desk.puzzle.mill.machines.size * shift_count

  <Icon name={icons.stamp} class="sign"/>
  <p class="progress">
    <b>"{desk.places_filled} of {places} places filled. "</b>
    "Pick up a stamp, then press a square. Hatched squares are ruled out already, and you can leave rests blank."
  </p>
}

view Warnings() {
  shown = desk.warnings[..min(most_warnings, desk.warnings.size)]
  drawn = shown.find_where(trouble => trouble is :short(_))

  if drawn is some(index) and shown[index] is :short(shortage) {
    <Cover shift={shortage.shift} machines={shortage.machines}/>
  } else {
    <Icon name={icons.triangle_alert} class="sign"/>
  }
  <ul>
    for index, trouble in shown key index {
      <Warning trouble={trouble} is_explained={drawn == index}/>
    }
    if desk.warnings.size > shown.size {
      <li class="more">"And {desk.warnings.size - shown.size} more."</li>
    }
  </ul>
}

view Warning(trouble: Trouble, is_explained: Bool) {
  <li>
    <p class="warning-text">{warnings.describe(desk.puzzle.mill, desk.sheet, trouble)}</p>
    if is_explained and trouble is :short(shortage) {
      <Absences shift={shortage.shift} machines={shortage.machines}/>
    }
  </li>
}
