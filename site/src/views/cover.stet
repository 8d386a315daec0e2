// A drawing of a group of machines, with a line to each worker who could run one of them.
import ../play/desk
import ../rules/availability { is_available }
import ../rules/mill { Machine }
import ../rules/shortage
import ../rules/week { Shift }
import ../words/names
import ../words/warnings
import ./portrait { Portrait }
import ./symbols { MachineSymbol }

const widest_column = 48
const machine_y = 15

// This much fits on a phone, so a large crew has to stand closer together.
const most_width = 308

// The middle of one of `count` columns that share the width.
fn column_x(column: Int, count: Int, width: Int) -> Int { (2 * column + 1) * width / (2 * count) }

pub view Cover(shift: Shift, machines: List<Machine>) {
  live workers = shortage.workers_for(desk.puzzle.mill, desk.sheet, shift, machines)

  columns = max(machines.size, @workers.size)
  width = min(columns * widest_column, most_width)
  face = min(32, width / columns - 1)

  // A crowd's lines need more room to fan out, and every other name goes on a second line.
  is_crowd = columns * widest_column > most_width
  (worker_y, name_drop) = if is_crowd { (88, 13) } else { (62, 0) }
  height = worker_y + 30 + name_drop

  <svg
    class="cover"
    viewBox="0 0 {width} {height}"
    width={width}
    height={height}
    aria-hidden="true"
  >
    for top, machine in machines key top {
      x = column_x(top, machines.size, width)
      for bottom, worker in @workers key bottom {
        if not is_available(desk.puzzle.mill, desk.sheet, worker, shift, machine) { continue }
        <line
          data-machine={machine.name}
          data-worker={worker}
          x1={x}
          y1={machine_y + 12}
          x2={column_x(bottom, columns, width)}
          y2={worker_y - face / 2 + 2}
        />
      }
      <MachineBadge machine={machine} x={x}/>
    }
    for column, worker in @workers key column {
      x = column_x(column, columns, width)
      <Portrait
        worker={worker}
        x={x - face / 2}
        y={worker_y - face / 2}
        width={face}
        height={face}
      />
      <text class="who" x={x} y={worker_y + 28 + column % 2 * name_drop}>
        {names.person(worker)}
      </text>
    }
    for column in @workers.size..machines.size {
      x = column_x(column, columns, width)
      <circle class="missing" cx={x} cy={worker_y} r="15"/>
      <text class="query" x={x} y={worker_y + 6}>"?"</text>
    }
  </svg>
}

view MachineBadge(machine: Machine, x: Int) {
  <g class="plate" data-machine={machine.name}>
    <rect x={x - 14} y={machine_y - 14} width="28" height="28" rx="6"/>
    <MachineSymbol machine={machine} x={x - 9} y={machine_y - 9} width="18" height="18"/>
  </g>
}

// Why nobody else can help with these machines.
pub view Absences(shift: Shift, machines: List<Machine>) {
  <p class="absences">
    {warnings.absences(desk.puzzle.mill, desk.sheet, shift, machines).join(" ")}
  </p>
}
