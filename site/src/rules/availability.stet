// Who could still take a machine on a shift, going by the remarks as well as the cards.
import ./cards { Obstacle, completes, could_take }
import ./mill { Machine, Mill, Remark, Worker }
import ./roster { bears_out }
import ./sheet { Sheet }
import ./week { Shift }

// What "available" means, written for the prover.
pub spec fn counts_as_available(
  mill: Mill,
  sheet: Sheet,
  worker: Worker,
  shift: Shift,
  machine: Machine,
) -> Bool {
  could_take(mill, sheet, worker, shift, machine)
    and (sheet.runs(worker, shift, machine) or every remark in mill.remarks {
      not rules_out(mill, sheet, remark, worker, shift, machine)
    })
}

// A remark rules someone out if it would call for a handover that the other person can't take part
// in, or if the machine would complete a handover that it denies.
spec fn rules_out(
  mill: Mill,
  sheet: Sheet,
  remark: Remark,
  worker: Worker,
  shift: Shift,
  machine: Machine,
) -> Bool {
  (next, previous) = (week.after(shift), week.before(shift))
  has_no_taker = worker == remark.giver and not could_take(mill, sheet, remark.taker, next, machine)
  has_no_giver =
    worker == remark.taker and not could_take(mill, sheet, remark.giver, previous, machine)
  match remark.says {
    :ending(named) => (named == shift and has_no_taker) or (named == previous and has_no_giver)
    :sometime(_) => false
    :always_to(named) => named == machine and has_no_taker
    :always_from(named) => named == machine and has_no_giver
    :not_once => (worker == remark.giver and sheet.runs(remark.taker, next, machine))
      or (worker == remark.taker and sheet.runs(remark.giver, previous, machine))
  }
}

// Why the worker can't have this machine on this shift, or none if they can.
pub fn obstacle(
  mill: Mill,
  sheet: Sheet,
  worker: Worker,
  shift: Shift,
  machine: Machine,
) -> Obstacle? {
  require worker < mill.cards.size
  claim (result is none) == counts_as_available(mill, sheet, worker, shift, machine)

  // The reason that's given is a true one.
  claim if result is some(:remark(index)) {
    index < mill.remarks.size
      and rules_out(mill, sheet, mill.remarks[index], worker, shift, machine)
  } else {
    result == cards.obstacle(mill, sheet, worker, shift, machine)
  }

  if sheet.runs(worker, shift, machine) { return none }
  if cards.obstacle(mill, sheet, worker, shift, machine) is some(found) { return found }
  :remark(
    try mill.remarks.find_where(remark => forbids(mill, sheet, remark, worker, shift, machine))
  )
}

pub fn is_available(
  mill: Mill,
  sheet: Sheet,
  worker: Worker,
  shift: Shift,
  machine: Machine,
) -> Bool {
  claim result == counts_as_available(mill, sheet, worker, shift, machine)

  worker < mill.cards.size and obstacle(mill, sheet, worker, shift, machine) is none
}

pub fn is_available_for_any(
  mill: Mill,
  sheet: Sheet,
  worker: Worker,
  shift: Shift,
  machines: [Machine],
) -> Bool {
  machines.any(machine => is_available(mill, sheet, worker, shift, machine))
}

// Those of these machines that are still open to the worker on this shift.
pub fn choices(
  mill: Mill,
  sheet: Sheet,
  worker: Worker,
  shift: Shift,
  among: [Machine],
) -> List<Machine> {
  among.filter(machine => is_available(mill, sheet, worker, shift, machine))
}

// Whether giving the worker this machine would make the remark false.
fn forbids(
  mill: Mill,
  sheet: Sheet,
  remark: Remark,
  worker: Worker,
  shift: Shift,
  machine: Machine,
) -> Bool {
  claim result == rules_out(mill, sheet, remark, worker, shift, machine)

  (gives, takes) = (worker == remark.giver, worker == remark.taker)
  if not gives and not takes { return false }

  (next, previous) = (week.after(shift), week.before(shift))
  if remark.says is :not_once {
    return (gives and sheet.runs(remark.taker, next, machine))
      or (takes and sheet.runs(remark.giver, previous, machine))
  }

  (gives
      and must_give(remark, shift, machine)
      and not cards.allow(mill, sheet, remark.taker, next, machine))
    or (takes
      and must_take(remark, shift, machine)
      and not cards.allow(mill, sheet, remark.giver, previous, machine))
}

// Whether the giver, if they run this machine on this shift, has to hand it to the taker.
pub fn must_give(remark: Remark, shift: Shift, machine: Machine) -> Bool {
  match remark.says {
    :ending(named) => named == shift
    :always_to(named) => named == machine
    else => false
  }
}

// Whether the taker, if they run this machine on this shift, has to have had it from the giver.
pub fn must_take(remark: Remark, shift: Shift, machine: Machine) -> Bool {
  match remark.says {
    :ending(named) => week.after(named) == shift
    :always_from(named) => named == machine
    else => false
  }
}

// Giving an idle machine to someone who's available never puts it in untrained or tired hands, nor
// takes them from a rest or another machine.
pub proof fn nobody_unfit_is_offered(
  mill: Mill,
  sheet: Sheet,
  worker: Worker,
  shift: Shift,
  machine: Machine,
) {
  require is_available(mill, sheet, worker, shift, machine), not sheet.runs(worker, shift, machine)
  claim mill.cards[worker].skills.has(machine)
  claim sheet.at(worker, shift) is not :rest | :runs(_)
  claim every other: Shift {
    if sheet.works(worker, other) {
      not week.are_too_close(shift, other, mill.cards[worker].min_break)
    }
  }
}

// Whoever has a machine in some way of finishing the sheet is counted as available for it.
pub proof fn nobody_is_wrongly_ruled_out(
  mill: Mill,
  sheet: Sheet,
  full: Sheet,
  worker: Worker,
  shift: Shift,
  machine: Machine,
) {
  require completes(mill, sheet, full), worker < mill.cards.size, full.runs(worker, shift, machine)
  claim is_available(mill, sheet, worker, shift, machine)

  cards.nobody_is_wrongly_ruled_out(mill, sheet, full, worker, shift, machine)
  prove every remark in mill.remarks {
    not forbids(mill, sheet, remark, worker, shift, machine)
  } by {
    true_remark_allows(mill, sheet, full, remark, worker, shift, machine)
  }
}

proof fn true_remark_allows(
  mill: Mill,
  sheet: Sheet,
  full: Sheet,
  remark: Remark,
  worker: Worker,
  shift: Shift,
  machine: Machine,
) {
  require completes(mill, sheet, full), full.runs(worker, shift, machine), bears_out(full, remark)
  require remark.giver < mill.cards.size, remark.taker < mill.cards.size
  claim not forbids(mill, sheet, remark, worker, shift, machine)

  (next, previous) = (week.after(shift), week.before(shift))
  if worker == remark.giver and must_give(remark, shift, machine) {
    cards.nobody_is_wrongly_ruled_out(mill, sheet, full, remark.taker, next, machine)
  }

  if worker == remark.taker and must_take(remark, shift, machine) {
    cards.nobody_is_wrongly_ruled_out(mill, sheet, full, remark.giver, previous, machine)
  }
}
