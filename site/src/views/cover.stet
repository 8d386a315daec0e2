// A drawing of a group of machines, with a line to each worker who could run one of them.
import ../play/desk
import ../rules/availability { is_available }
import ../rules/mill { Machine }
import ../rules/shortage
import ../rules/week { Shift }
import ../words/names
import ../words/warnings
import ./portrait { Portrait }
import ./symbols { MachineSymbol }

const column_width = 48
const machine_y = 15
const worker_y = 62

fn column_x(column: Int) -> Int { column * column_width + column_width / 2 }

pub view Cover(shift: Shift, machines: List<Machine>) {
  live workers = shortage.workers_for(desk.puzzle.mill, desk.sheet, shift, machines)

  width = max(machines.size, @workers.size) * column_width

  <svg class="cover" viewBox="0 0 {width} 92" width={width} height="92" aria-hidden="true">
    for top, machine in machines key top {
      for bottom, worker in @workers key bottom {
        if not is_available(desk.puzzle.mill, desk.sheet, worker, shift, machine) { continue }
        <line
          data-machine={machine.name}
          data-worker={worker}
          x1={column_x(top)}
          y1={machine_y + 12}
          x2={column_x(bottom)}
          y2={worker_y - 14}
        />
      }
      <MachineBadge machine={machine} x={column_x(top)}/>
    }
    for column, worker in @workers key column {
      <Portrait worker={worker} x={column_x(column) - 16} y={worker_y - 16} width="32" height="32"/>
      <text class="who" x={column_x(column)} y="90">{names.person(worker)}</text>
    }
    for column in @workers.size..machines.size {
      <circle class="missing" cx={column_x(column)} cy={worker_y} r="15"/>
      <text class="query" x={column_x(column)} y={worker_y + 6}>"?"</text>
    }
  </svg>
}

view MachineBadge(machine: Machine, x: Int) {
  <g class="plate" data-machine={machine.name}>
    <rect x={x - 14} y={machine_y - 14} width="28" height="28" rx="6"/>
    <MachineSymbol machine={machine} x={x - 9} y={machine_y - 9} width="18" height="18"/>
  </g>
}

// Why nobody else can help with these machines.
pub view Absences(shift: Shift, machines: List<Machine>) {
  <p class="absences">
    {warnings.absences(desk.puzzle.mill, desk.sheet, shift, machines).join(" ")}
  </p>
}
