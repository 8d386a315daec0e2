// A shift's roll call, with a switch for each machine.
import icons { Icon }
import ../play/desk
import ../rules/mill { Machine }
import ../rules/roll_call { RollCall }
import ../words/explanations
import ../words/names
import ./cover { Absences, Cover }

pub view Roll(call: RollCall) {
  <section id="roll-call" class="roll-call" aria-label="Roll call">
    <div class="switches">
      for machine in desk.puzzle.mill.machines {
        <Switch machine={machine} is_on={call.machines.has(machine)}/>
      }
    </div>
    <button class="ghost icon" aria-label="Close the roll call" on.click={desk.put_away()}>
      <Icon name={icons.x}/>
    </button>
    <div class="answer">
      if not call.machines.is_empty() { <Cover shift={call.shift} machines={call.machines}/> }
      <div class="words">
        <p class="roll-text">{explanations.roll_call(desk.puzzle.mill, desk.sheet, call)}</p>
        if not call.machines.is_empty() { <Absences shift={call.shift} machines={call.machines}/> }
      </div>
    </div>
  </section>
}

view Switch(machine: Machine, is_on: Bool) {
  <label data-machine={machine.name}>
    <input
      type="checkbox"
      role="switch"
      checked={is_on}
      on.change={desk.switch_machine(machine, checked)}
    />
    {names.capitalized(machine.label)}
  </label>
}
