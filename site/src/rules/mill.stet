// What the player is told about a mill: its machines, its workers' cards, and their remarks.
import ./week { Shift, shift_count }

pub table Machine | label: Str | letter: Char {
  loom            | "loom"     | 'L'
  spinner         | "spinner"  | 'S'
  vat             | "dye vat"  | 'V'
  boiler          | "boiler"   | 'B'
}

pub const max_workers = 11

// A worker is known by the position of their card.
pub type Worker = Int where 0 <= it < max_workers

// The number of shifts that someone has to have off between any two that they work.
pub type Break = Int where 1 <= it <= 3

pub type Workload = Int where 0 <= it <= shift_count

pub data Card { skills: List<Machine>, shifts: Workload, min_break: Break }

// A handover is when the giver runs a machine on one shift, and the taker runs it on the next.
pub data Remark { giver: Worker, taker: Worker, says: Saying }

pub type Saying =
  // There's a handover at the end of this shift, on some machine.
  | ending(Shift)
  // There's at least one handover on this machine.
  | sometime(Machine)
  // Whenever the giver runs this machine, the taker has it next.
  | always_to(Machine)
  // Whenever the taker runs this machine, the giver had it last.
  | always_from(Machine)
  // There's no handover on any shift or machine.
  | not_once

// The machine that the remark names, if it names one.
pub fn Remark.machine(self) -> Machine? {
  match @says {
    :sometime(machine) | :always_to(machine) | :always_from(machine) => machine
    :ending(_) | :not_once => none
  }
}

pub data Mill { machines: List<Machine>, cards: List<Card>, remarks: List<Remark> = [] }
  where cards.size <= max_workers
    and cards.all(card => card.skills.all(machine => machines.has(machine)))
    and remarks.all(remark => remark.giver < cards.size and remark.taker < cards.size)

pub fn Mill.workers(self) -> List<Worker> {
  claim result.size == @cards.size
  claim every i, worker in result { worker == i }

  List.filled_by(@cards.size, i => Worker(i))
}
