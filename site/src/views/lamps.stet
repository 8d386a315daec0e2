// The lamps under a shift, one of which is lit for each machine that has someone.
import ../play/desk
import ../rules/roster
import ../rules/week { Shift }
import ../words/names
import ./symbols { MachineSymbol }

pub view Lamps(shift: Shift) {
  mill = desk.puzzle.mill
  idle =
    mill.machines.filter(machine => roster.operators(mill, desk.sheet, shift, machine).is_empty())
  label = if idle.is_empty() { "Staffed" } else { "Nobody yet on {names.machinery(idle)}" }

  <div role="gridcell" class="lamps" aria-label={label}>
    for machine in mill.machines {
      <span data-machine={machine.name} class.lit={not idle.has(machine)}>
        <MachineSymbol machine={machine}/>
      </span>
    }
  </div>
}
