// Who could still take a machine on a shift, going only by the cards and the marks made so far.
import ./counting
import ./mill { Break, Machine, Mill, Worker }
import ./roster { keeps_card, keeps_rules }
import ./sheet { Sheet }
import ./week { Shift, shifts }

// `full` is a finished roster that keeps every mark on `sheet`.
pub spec fn completes(mill: Mill, sheet: Sheet, full: Sheet) -> Bool {
  keeps_rules(mill, full) and sheet.allows(full)
}

// What "available" means, leaving the remarks aside. It's written for the prover.
pub spec fn could_take(
  mill: Mill,
  sheet: Sheet,
  worker: Worker,
  shift: Shift,
  machine: Machine,
) -> Bool {
  if worker >= mill.cards.size { return false }
  if sheet.runs(worker, shift, machine) { return true }

  card = mill.cards[worker]
  card.skills.has(machine)
    and sheet.at(worker, shift) is :blank | :duty
    and roster.is_clear(sheet, worker, shift, card.min_break)
    and other_shifts(sheet, worker, shift) < card.shifts
    and every other in mill.workers() { not sheet.runs(other, shift, machine) }
}

spec fn other_shifts(sheet: Sheet, worker: Worker, shift: Shift) -> Int {
  sheet.shifts_worked(worker) - Int(sheet.works(worker, shift))
}

pub type Obstacle =
  | untrained
  | resting
  | busy(Machine)
  | on_break
  | no_shifts_left
  | taken
  | remark(index: Size)

// Why the worker can't have this machine on this shift, or none if they can.
pub fn obstacle(
  mill: Mill,
  sheet: Sheet,
  worker: Worker,
  shift: Shift,
  machine: Machine,
) -> Obstacle? {
  require worker < mill.cards.size
  claim (result is none) == could_take(mill, sheet, worker, shift, machine)

  // The reason that's given is a true one.
  spec card = mill.cards[worker]
  claim if result is some(found) {
    match found {
      :untrained => not card.skills.has(machine)
      :resting => sheet.at(worker, shift) is :rest
      :busy(other) => other != machine and sheet.runs(worker, shift, other)
      :on_break => not roster.is_clear(sheet, worker, shift, card.min_break)
      :no_shifts_left => other_shifts(sheet, worker, shift) >= card.shifts
      :taken => any other in mill.workers() { sheet.runs(other, shift, machine) }
      :remark(_) => false
    }
  }

  if sheet.runs(worker, shift, machine) { return none }
  if not mill.cards[worker].skills.has(machine) { return :untrained }
  if shift_obstacle(mill, sheet, worker, shift) is some(found) { return found }
  if is_taken(mill, sheet, shift, machine) { :taken } else { none }
}

// Why the worker can't be given any further machine on this shift.
pub fn shift_obstacle(mill: Mill, sheet: Sheet, worker: Worker, shift: Shift) -> Obstacle? {
  require worker < mill.cards.size

  card = mill.cards[worker]
  match sheet.at(worker, shift) {
    :rest => :resting
    :runs(other) => :busy(other)
    :blank => overwork(sheet, worker, shift, card.min_break, card.shifts)
    // The note is itself counted among their shifts.
    :duty => overwork(sheet, worker, shift, card.min_break, card.shifts + 1)
  }
}

fn overwork(sheet: Sheet, worker: Worker, shift: Shift, min_break: Break, limit: Int) -> Obstacle? {
  if roster.clash(sheet, worker, shift, min_break) is not none { return :on_break }
  if sheet.shifts_worked(worker) >= limit { :no_shifts_left } else { none }
}

pub fn is_taken(mill: Mill, sheet: Sheet, shift: Shift, machine: Machine) -> Bool {
  claim result == mill.workers().any(worker => sheet.runs(worker, shift, machine))

  // This is the solver's busiest loop, so it doesn't build the list of workers.
  for worker in 0..mill.cards.size {
    if sheet.runs(worker, shift, machine) { return true }
  }

  false
}

pub fn idle_machines(mill: Mill, sheet: Sheet, shift: Shift) -> List<Machine> {
  mill.machines.filter(machine => not is_taken(mill, sheet, shift, machine))
}

pub fn allow(mill: Mill, sheet: Sheet, worker: Worker, shift: Shift, machine: Machine) -> Bool {
  claim result == could_take(mill, sheet, worker, shift, machine)

  worker < mill.cards.size and obstacle(mill, sheet, worker, shift, machine) is none
}

// Whoever has a machine in some way of finishing the sheet is allowed it here.
pub proof fn nobody_is_wrongly_ruled_out(
  mill: Mill,
  sheet: Sheet,
  full: Sheet,
  worker: Worker,
  shift: Shift,
  machine: Machine,
) {
  require completes(mill, sheet, full), worker < mill.cards.size, full.runs(worker, shift, machine)
  claim allow(mill, sheet, worker, shift, machine)

  min_break = mill.cards[worker].min_break
  if roster.clash(sheet, worker, shift, min_break) is some(worked) {
    roster.break_keeps_apart(full, worker, min_break, shift, worked)
  }

  if sheet.at(worker, shift) is :blank { has_a_shift_left(sheet, full, worker, shift) }
  counting.no_more(shifts, other => sheet.works(worker, other), other => full.works(worker, other))
  if mill.workers().first_where(other => sheet.runs(other, shift, machine)) is some(other) {
    only_one_runs_it(mill, full, worker, other, shift, machine)
  }
}

proof fn has_a_shift_left(sheet: Sheet, full: Sheet, worker: Worker, shift: Shift) {
  require every other: Shift {
    if sheet.works(worker, other) { full.works(worker, other) }
  }

  require full.works(worker, shift), not sheet.works(worker, shift)
  claim sheet.shifts_worked(worker) < full.shifts_worked(worker)

  counting.fewer(
    shifts,
    other => sheet.works(worker, other),
    other => full.works(worker, other),
    shift,
  )
}

pub proof fn only_one_runs_it(
  mill: Mill,
  full: Sheet,
  one: Worker,
  other: Worker,
  shift: Shift,
  machine: Machine,
) {
  require keeps_rules(mill, full),
    mill.machines.has(machine),
    one < mill.cards.size,
    other < mill.cards.size
  require full.runs(one, shift, machine), full.runs(other, shift, machine)
  claim one == other

  if one != other {
    workers = mill.workers()
    prove workers[one] == one and workers[other] == other
    prove workers.count(worker => worker == one) > 0

    // Counting `other` as well as `one` would come to more than the one worker that's allowed.
    counting.fewer(
      workers,
      worker => worker == one,
      worker => full.runs(worker, shift, machine),
      other,
    )
  }
}
