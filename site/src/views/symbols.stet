// The pictures that stand for machines and marks.
import icons { Icon }
import ../rules/mill { Machine }
import ../rules/sheet { Mark }

pub view MachineSymbol(machine: Machine, ...svg) {
  drawing = match machine {
    :loom => icons.grid_3x3
    :spinner => icons.spool
    :vat => icons.droplet
    :boiler => icons.flame
  }

  <Icon name={drawing} .../>
}

pub view Tile(mark: Mark, is_solid: Bool = false) {
  match mark {
    :blank => {}
    :rest => <span class="tile rest" class.solid={is_solid}><Icon name={icons.minus}/></span>
    :duty => <span class="tile duty"><Icon name={icons.user_round}/></span>
    :runs(machine) => <span class="tile machine" class.solid={is_solid} data-machine={machine.name}>
      <MachineSymbol machine={machine}/>
    </span>
  }
}
