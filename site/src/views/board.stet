// The roster itself, with a row for each worker and a column for each shift.
import ../play/desk
import ../rules/sheet { Square }
import ../rules/week { shift_count, shifts }
import ./cell { Cell, Echo }
import ./lamps { Lamps }
import ./shift_heading { EchoHeading, ShiftHeading }
import ./worker_card { WorkerCard }

// The far end of the week is shown again beside each end, since the rules reach across.
const last_shift = shift_count - 1

pub view Board() {
  <div class="board" role="grid" aria-label="Roster" style.--crew={desk.puzzle.mill.cards.size}>
    <div role="row">
      <div role="columnheader" class="corner">
        <span>"Cards"</span>
        <div class="key"><span>"shifts"</span> <span>"break"</span></div>
      </div>
      <EchoHeading shift={last_shift}/>
      for shift in shifts { <ShiftHeading shift={shift}/> }
      <EchoHeading shift={0}/>
    </div>
    for worker in desk.puzzle.mill.workers() {
      <div role="row">
        <WorkerCard worker={worker}/>
        <Echo square={Square { worker, shift: last_shift }}/>
        for shift in shifts { <Cell square={Square { worker, shift }}/> }
        <Echo square={Square { worker, shift: 0 }}/>
      </div>
    }
    <div role="row">
      <div role="rowheader" class="corner"><span>"Staffed"</span></div>
      <div aria-hidden="true"></div>
      for shift in shifts { <Lamps shift={shift}/> }
      <div aria-hidden="true"></div>
    </div>
  </div>
}
