// The rules of the game, which hang on the wall at first and can be called up at any time.
import icons { Icon }
import widgets/dialog
import widgets/shortcuts
import ../play/commands
import ../rules/grades { Grade }
import ../words/names
import ./symbols { Tile }

pub view RulesNotice() {
  <section class="paper notice" aria-label="Rules of the mill">
    <h2 class="kicker">"Rules of the mill"</h2>
    <Rules/>
  </section>
}

view Rules() {
  <ol class="rules">
    <li>"Every machine has " <b>"exactly one"</b> " worker on every shift, day and night."</li>
    <li>"Workers only run machines that are " <b>"on their card"</b> ", and one at a time."</li>
    <li>"Everyone works exactly their " <b>"number of shifts"</b> "."</li>
    <li>"A " <b>"break"</b> " of 2 means at least two shifts off after each one that’s worked."</li>
    <li>"The week " <b>"repeats"</b> ", so Monday follows straight on from Sunday night."</li>
  </ol>
}

pub view HelpButton(...button) {
  var is_open = false

  <button aria-label="How to play" data-tip="How to play" on.click={@is_open = true} ...>
    <Icon name={icons.circle_question_mark}/>
  </button>
  if @is_open {
    <dialog.Dialog aria-label="How to play" class="help" on.close={@is_open = false}>
      <h2 tabindex="-1" autofocus>"How to play"</h2>
      <p>
        "Rebuild the roster. Just one fits the ink, the cards and the remarks, and you never need to guess."
      </p>
      <Rules/>
      <p>
        "Every remark is true. To " <b>"hand over"</b>
        " is to run a machine on one shift, and leave that same machine to someone on the very next."
      </p>
      <Legend/>
      <AboutRollCall/>
      <AboutGrades/>
      <h3>"Keys"</h3>
      <p>
        "The arrows move, Enter stamps, Delete rubs out and C calls the roll. A right-click marks a rest."
      </p>
      <shortcuts.Sheet commands={commands.all}/>
      <footer><button class="primary" on.click={@is_open = false}>"Back to work"</button></footer>
    </dialog.Dialog>
  }
}

view Legend() {
  <h3>"Marks"</h3>
  <ul class="legend">
    <li>
      <Tile mark={:runs(:loom)} is_solid={true}/> "Ink from the old roster, which can’t be changed"
    </li>
    <li><Tile mark={:runs(:loom)}/> "Your stamp. Stamp it again to rub it out"</li>
    <li><Tile mark={:duty}/> "A note that someone works, before you know the machine"</li>
    <li><Tile mark={:rest}/> "A rest. A square that you leave blank counts as one"</li>
    <li>
      <span class="hatched"></span> "Ruled out by a break, or because there are no shifts left"
    </li>
  </ul>
}

view AboutRollCall() {
  <h3>"The roll call"</h3>
  <p>
    "Press a shift’s heading, or C on one of its squares, to see who’s available for the machines that you switch on. "
    "If a " <b>"group"</b> " of machines has only as many workers as machines, they’re all on duty."
  </p>
  <p>
    "It goes by your marks, right or wrong, and never counts as a hint. Call the same shift again, or press Escape, to close it."
  </p>
}

view AboutGrades() {
  <h3>"Grades"</h3>
  <p>
    "Choose a grade under “More rosters”, and then a size. That roster needs its grade’s reasoning, and its hints use nothing harder."
  </p>
  <ul class="grades">
    for grade in Grade.all {
      <li><b>"{names.grade(grade)}. "</b> "{names.demand(grade)}."</li>
    }
  </ul>
  <p>
    "Today’s roster gets harder through the week. It’s Apprentice on Monday and Tuesday, Journeyman from Wednesday to Friday, and Foreman on Saturday and Sunday."
  </p>
}
