// The rack of stamps, and the buttons beside it.
import icons { Icon }
import ../play/commands
import ../play/desk
import ../play/hand
import ./symbols { Tile }

pub view Toolbar() {
  <div class="toolbar">
    <div class="stamps" role="group" aria-label="Stamps">
      for stamp in commands.stamps key stamp.keys {
        <button
          class="plain stamp"
          aria-pressed={hand.stamp == stamp.id}
          data-tip={stamp.label}
          data-tip-keys={stamp.keys.upper_ascii()}
          on.click={hand.pick_up(stamp.id)}
        >
          if stamp.id is :blank {
            <Icon name={icons.eraser} class="eraser"/>
          } else {
            <Tile mark={stamp.id}/>
          }
          <span>{stamp.label}</span>
        </button>
      }
    </div>
    <div class="tools">
      <Tool
        label="Undo"
        icon={icons.undo_2}
        disabled={not desk.can_undo}
        on.click={desk.take_back()}
      />
      <Tool
        label="Redo"
        icon={icons.redo_2}
        disabled={not desk.can_redo}
        on.click={desk.do_again()}
      />
      <Tool
        label="Start again"
        icon={icons.rotate_ccw}
        disabled={desk.is_untouched}
        on.click={desk.ask_to_start_again()}
      />
      <button id="hint" class="primary" disabled={desk.is_finished} on.click={desk.ask_for_hint()}>
        <Icon name={icons.lightbulb}/>"Hint"
      </button>
    </div>
  </div>
}

view Tool(label: Str, icon: icons.Drawing, ...button) {
  <button class="ghost icon" aria-label={label} data-tip={label} ...><Icon name={icon}/></button>
}
