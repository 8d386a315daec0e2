// The rules of the game, which hang on the wall at first and can be called up at any time.
import icons { Icon }
import widgets/dialog
import widgets/shortcuts
import ../play/commands
import ./symbols { Tile }

pub view RulesNotice() {
  <section class="paper notice" aria-label="Rules of the mill">
    <h2 class="kicker">"Rules of the mill"</h2>
    <Rules/>
  </section>
}

view Rules() {
  <ol class="rules">
    <li>"Every machine has " <b>"exactly one"</b> " worker on every shift, day and night."</li>
    <li>"Workers only run machines that are " <b>"on their card"</b> ", and one at a time."</li>
    <li>"Everyone works exactly their " <b>"number of shifts"</b> "."</li>
    <li>"A " <b>"break"</b> " of 2 means at least two shifts off after each one that’s worked."</li>
    <li>"The week " <b>"repeats"</b> ", so Monday follows straight on from Sunday night."</li>
  </ol>
}

pub view HelpButton(...button) {
  var is_open = false

  <button aria-label="How to play" data-tip="How to play" on.click={@is_open = true} ...>
    <Icon name={icons.circle_question_mark}/>
  </button>
  if @is_open {
    <dialog.Dialog aria-label="How to play" class="help" on.close={@is_open = false}>
      <h2 tabindex="-1" autofocus>"How to play"</h2>
      <p>
        "Rebuild the roster. Just one fits the ink, the cards and the remarks, and you never need to guess."
      </p>
      <Rules/>
      <p>
        "Every remark is true. To " <b>"hand over"</b>
        " is to run a machine on one shift, and leave that same machine to someone on the very next."
      </p>
      <Legend/>
      <h3>"Keys"</h3>
      <p>"The arrows move, Enter stamps and Delete rubs out. A right-click marks a rest."</p>
      <shortcuts.Sheet commands={commands.all}/>
      <footer><button class="primary" on.click={@is_open = false}>"Back to work"</button></footer>
    </dialog.Dialog>
  }
}

view Legend() {
  <h3>"Marks"</h3>
  <ul class="legend">
    <li>
      <Tile mark={:runs(:loom)} is_solid={true}/> "Ink from the old roster, which can’t be changed"
    </li>
    <li><Tile mark={:runs(:loom)}/> "Your stamp. Stamp it again to rub it out"</li>
    <li><Tile mark={:duty}/> "A note that someone works, before you know the machine"</li>
    <li><Tile mark={:rest}/> "A rest. A square that you leave blank counts as one"</li>
    <li>
      <span class="hatched"></span> "Ruled out by a break, or because there are no shifts left"
    </li>
  </ul>
}
