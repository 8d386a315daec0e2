// Who's available on one shift, for the machines that the player has switched on. It's given only
// the sheet and never the puzzle, so it has no solution to give away.
import ./cards
import ./mill { Machine, Mill, Worker }
import ./sheet { Sheet }
import ./shortage
import ./week { Shift }
import ./availability

pub type RollCall { pub readonly shift: Shift, pub readonly machines: List<Machine> }

// The machines that have nobody on them start switched on.
pub fn RollCall.new(mill: Mill, sheet: Sheet, shift: Shift) -> RollCall {
  claim result.shift == shift
  claim result.machines == mill.machines.filter(machine => every worker in mill.workers() {
    not sheet.runs(worker, shift, machine)
  })

  RollCall { shift, machines: cards.idle_machines(mill, sheet, shift) }
}

// The machines stay in the mill's order, whichever were switched on first.
pub fn RollCall.switch(edit self, mill: Mill, machine: Machine, is_on: Bool) {
  claim @shift == old @shift
  claim @machines == mill.machines.filter(
    it => (it == machine and is_on) or (it != machine and (old @machines).has(it))
  )

  @machines = mill.machines.filter(it => if it == machine { is_on } else { @machines.has(it) })
}

pub fn RollCall.workers(self, mill: Mill, sheet: Sheet) -> List<Worker> {
  claim result == shortage.available_for(mill, sheet, @shift, @machines)

  shortage.workers_for(mill, sheet, @shift, @machines)
}

// A roll call of a shortage's machines names the very workers that its warning does.
pub proof fn agrees_with_the_warning(mill: Mill, sheet: Sheet, call: RollCall) {
  claim if shortage.find(mill, sheet, call.shift) is some(found)
      and found.machines == call.machines {
    call.workers(mill, sheet) == found.workers
  }
}

// Trusting a roll call never leads anyone astray: whoever has one of its machines, in any way of
// finishing the sheet, is named.
pub proof fn leaves_nobody_out(
  mill: Mill,
  sheet: Sheet,
  full: Sheet,
  call: RollCall,
  worker: Worker,
  machine: Machine,
) {
  require cards.completes(mill, sheet, full), worker < mill.cards.size
  require call.machines.has(machine), full.runs(worker, call.shift, machine)
  claim call.workers(mill, sheet).has(worker)

  availability.nobody_is_wrongly_ruled_out(mill, sheet, full, worker, call.shift, machine)
}
