// The warnings, each of which shows that a sheet can't be finished as it stands. A sheet that has
// none may still be a dead end.
import ./availability { is_available }
import ./cards { completes }
import ./counting
import ./due { cuts_break_short, is_due, is_lost }
import ./mill { Break, Machine, Mill, Remark, Worker }
import ./roster { bears_out, keeps_card }
import ./sheet { Sheet, Square }
import ./shortage { Shortage }
import ./week { Shift, shifts }
import ./workload { has_room, openings, shifts_owed }

pub type Trouble =
  | untrained(Square, Machine)
  | too_close(worker: Worker, first: Shift, second: Shift)
  | too_many(Worker)
  | crowded(Shift, Machine)
  | short(Shortage)
  | contradicts(remark: Size)
  | no_room(Worker)
  | no_machine(Square)

// Whether the mark in this square is one of those at fault.
pub fn Trouble.blames(self, sheet: Sheet, square: Square) -> Bool {
  match self {
    :untrained(at, _) | :no_machine(at) => at == square
    :too_close(worker, first, second) =>
      square.worker == worker and (square.shift == first or square.shift == second)
    :crowded(shift, machine) => square.shift == shift and sheet.runs(square.worker, shift, machine)
    :too_many(_) | :short(_) | :contradicts(_) | :no_room(_) => false
  }
}

// Plain slips come first, since the other troubles often follow from one.
pub fn find(mill: Mill, sheet: Sheet) -> List<Trouble> {
  claim every trouble in result { is_due(mill, sheet, trouble) }
  claim every trouble: Trouble {
    if is_due(mill, sheet, trouble) { result.has(trouble) }
  } by {
    none_is_left_out(mill, sheet, trouble)
  }

  all_slips(mill, sheet)
    + all_crowding(mill, sheet)
    + shortages(mill, sheet)
    + contradictions(mill, sheet)
    + lack_of_room(mill, sheet)
    + all_stranded_notes(mill, sheet)
}

fn all_slips(mill: Mill, sheet: Sheet) -> List<Trouble> {
  claim every trouble in result { is_due(mill, sheet, trouble) }

  mill.workers().flat_map(worker => slips(mill, sheet, worker))
}

fn all_crowding(mill: Mill, sheet: Sheet) -> List<Trouble> {
  claim every trouble in result { is_due(mill, sheet, trouble) }

  shifts.flat_map(shift => crowding(mill, sheet, shift))
}

fn shortages(mill: Mill, sheet: Sheet) -> List<Trouble> {
  claim every trouble in result { is_due(mill, sheet, trouble) }

  shifts.filter_map(shift => Trouble.short(try shortage.find(mill, sheet, shift)))
}

fn lack_of_room(mill: Mill, sheet: Sheet) -> List<Trouble> {
  claim every trouble in result { is_due(mill, sheet, trouble) }

  mill.workers()
    .filter(worker => not has_room(mill, sheet, worker))
    .map(worker => Trouble.no_room(worker))
}

fn all_stranded_notes(mill: Mill, sheet: Sheet) -> List<Trouble> {
  claim every trouble in result { is_due(mill, sheet, trouble) }
  claim every square: Square {
    if is_due(mill, sheet, :no_machine(square)) { result.has(:no_machine(square)) }
  }

  mill.workers().flat_map(worker => stranded_notes(mill, sheet, worker))
}

// The worker's on-duty notes that have no machine left. A note that cuts a break short or is a
// shift too many has none either, but `slips` reports that.
fn stranded_notes(mill: Mill, sheet: Sheet, worker: Worker) -> List<Trouble> {
  require worker < mill.cards.size
  claim every trouble in result { is_due(mill, sheet, trouble) }
  claim every shift: Shift {
    trouble = Trouble.no_machine(Square { worker, shift })
    if is_due(mill, sheet, trouble) { result.has(trouble) }
  }

  shifts
    .filter(shift => {
      sheet.at(worker, shift) is :duty
        and cards.shift_obstacle(mill, sheet, worker, shift) is none
        and not mill.machines.any(machine => is_available(mill, sheet, worker, shift, machine))
    })
    .map(shift => Trouble.no_machine(Square { worker, shift }))
}

// The ways in which the worker's row goes against their card.
fn slips(mill: Mill, sheet: Sheet, worker: Worker) -> List<Trouble> {
  require worker < mill.cards.size
  claim if is_tidy(mill, sheet, worker) { result.is_empty() }
  claim every trouble in result { is_due(mill, sheet, trouble) }
  claim every shift: Shift { lists_slips_on(result, mill, sheet, worker, shift) }
  claim if is_due(mill, sheet, :too_many(worker)) { result.has(:too_many(worker)) }

  card = mill.cards[worker]
  var found = List<Trouble>()
  for shift in shifts {
    if sheet.at(worker, shift) is :runs(machine) and not card.skills.has(machine) {
      found.push(:untrained(Square { worker, shift }, machine))
    }

    if sheet.works(worker, shift)
        and called_back(sheet, worker, shift, card.min_break) is some(next) {
      found.push(:too_close(worker, shift, next))
    }
  }

  if shifts_owed(mill, sheet, worker) < 0 { found.push(:too_many(worker)) }
  found
}

spec fn lists_slips_on(
  found: [Trouble],
  mill: Mill,
  sheet: Sheet,
  worker: Worker,
  shift: Shift,
) -> Bool {
  require worker < mill.cards.size

  card = mill.cards[worker]
  (if sheet.at(worker, shift) is :runs(machine) and not card.skills.has(machine) {
    found.has(:untrained(Square { worker, shift }, machine))
  })
    and if sheet.works(worker, shift)
        and called_back(sheet, worker, shift, card.min_break) is some(next) {
          found.has(:too_close(worker, shift, next))
        }
}

spec fn is_tidy(mill: Mill, sheet: Sheet, worker: Worker) -> Bool {
  require worker < mill.cards.size

  card = mill.cards[worker]
  roster.keeps_break(sheet, worker, card.min_break)
    and sheet.shifts_worked(worker) <= card.shifts
    and every shift: Shift {
      if sheet.at(worker, shift) is :runs(machine) { card.skills.has(machine) }
    }
}

// The first shift that the worker is down for during their break after this one.
fn called_back(sheet: Sheet, worker: Worker, shift: Shift, min_break: Break) -> Shift? {
  claim if sheet.works(worker, shift) and roster.keeps_break(sheet, worker, min_break) {
    result is none
  }

  claim every next: Shift {
    (result == some(next)) == cuts_break_short(sheet, worker, shift, next, min_break)
  }

  for later in 1..=min_break {
    next = (shift + later) % week.shift_count
    if sheet.works(worker, next) { return next }
  }

  none
}

fn crowding(mill: Mill, sheet: Sheet, shift: Shift) -> List<Trouble> {
  claim every trouble in result { is_due(mill, sheet, trouble) }
  claim every machine in mill.machines {
    if is_due(mill, sheet, :crowded(shift, machine)) { result.has(:crowded(shift, machine)) }
  }

  mill.machines
    .filter(machine => roster.operators(mill, sheet, shift, machine).size > 1)
    .map(machine => Trouble.crowded(shift, machine))
}

fn contradictions(mill: Mill, sheet: Sheet) -> List<Trouble> {
  claim result.is_empty() == mill.remarks.all(remark => could_be_true(mill, sheet, remark))
  claim every trouble in result { is_due(mill, sheet, trouble) }
  claim every index, remark in mill.remarks {
    if is_lost(mill, sheet, remark) { result.has(:contradicts(index)) }
  }

  var found = List<Trouble>()
  for index, remark in mill.remarks {
    if not could_be_true(mill, sheet, remark) { found.push(:contradicts(index)) }
  }

  found
}

pub fn could_be_true(mill: Mill, sheet: Sheet, remark: Remark) -> Bool {
  claim result == not is_lost(mill, sheet, remark)

  match remark.says {
    :ending(shift) =>
      Machine.all.any(machine => could_hand_over(mill, sheet, remark, shift, machine))
    :sometime(machine) => shifts.any(shift => could_hand_over(mill, sheet, remark, shift, machine))
    :always_to(machine) => shifts.all(shift => {
      not sheet.runs(remark.giver, shift, machine)
        or could_hand_over(mill, sheet, remark, shift, machine)
    })
    :always_from(machine) => shifts.all(shift => {
      not sheet.runs(remark.taker, week.after(shift), machine)
        or could_hand_over(mill, sheet, remark, shift, machine)
    })
    :not_once => roster.is_true(sheet, remark)
  }
}

pub fn could_hand_over(
  mill: Mill,
  sheet: Sheet,
  remark: Remark,
  shift: Shift,
  machine: Machine,
) -> Bool {
  is_available(mill, sheet, remark.giver, shift, machine)
    and is_available(mill, sheet, remark.taker, week.after(shift), machine)
}

// Every warning that's due is in one of the lists that `find` joins.
proof fn none_is_left_out(mill: Mill, sheet: Sheet, trouble: Trouble) {
  require is_due(mill, sheet, trouble)
  claim all_slips(mill, sheet).has(trouble)
    or all_crowding(mill, sheet).has(trouble)
    or shortages(mill, sheet).has(trouble)
    or contradictions(mill, sheet).has(trouble)
    or lack_of_room(mill, sheet).has(trouble)
    or all_stranded_notes(mill, sheet).has(trouble)

  match trouble {
    :untrained(square, _) => {
      prove lists_slips_on(
        slips(mill, sheet, square.worker),
        mill,
        sheet,
        square.worker,
        square.shift,
      )
      slip_is_found(mill, sheet, square.worker, trouble)
    }
    :too_close(worker, first, _) => {
      prove lists_slips_on(slips(mill, sheet, worker), mill, sheet, worker, first)
      slip_is_found(mill, sheet, worker, trouble)
    }
    :too_many(worker) => slip_is_found(mill, sheet, worker, trouble)
    :crowded(shift, _) => {
      prove crowding(mill, sheet, shifts[shift]).has(trouble)
      prove shifts.flat_map(it => crowding(mill, sheet, it)).has(trouble)
    }
    :short(found) => {
      prove shifts[found.shift] == found.shift
      prove shifts
        .filter_map(shift => Trouble.short(try shortage.find(mill, sheet, shift)))
        .has(trouble)
    }
    :contradicts(_) => prove contradictions(mill, sheet).has(trouble)
    :no_room(worker) => {
      prove mill.workers()[worker] == worker
      prove mill.workers().filter(it => not has_room(mill, sheet, it)).has(worker)
      prove mill.workers()
        .filter(it => not has_room(mill, sheet, it))
        .map(it => Trouble.no_room(it))
        .has(trouble)
    }
    :no_machine(_) => prove all_stranded_notes(mill, sheet).has(trouble)
  }
}

proof fn slip_is_found(mill: Mill, sheet: Sheet, worker: Worker, trouble: Trouble) {
  require worker < mill.cards.size, slips(mill, sheet, worker).has(trouble)
  claim all_slips(mill, sheet).has(trouble)

  prove mill.workers()[worker] == worker
}

// A sheet that can still be finished never gets a warning of any kind.
pub proof fn is_never_a_false_alarm(mill: Mill, sheet: Sheet, full: Sheet) {
  require completes(mill, sheet, full)
  claim find(mill, sheet).is_empty()

  prove every worker in mill.workers() {
    slips(mill, sheet, worker).is_empty() and has_room(mill, sheet, worker)
  } by {
    row_is_sound(mill, sheet, full, worker)
  }

  prove every shift in shifts { crowding(mill, sheet, shift).is_empty() } by {
    is_not_crowded(mill, sheet, full, shift)
  }

  prove every shift in shifts { shortage.find(mill, sheet, shift) is none } by {
    shortage.is_never_a_false_alarm(mill, sheet, full, shift)
  }

  prove every remark in mill.remarks { could_be_true(mill, sheet, remark) } by {
    true_remark_could_be(mill, sheet, full, remark)
  }

  prove every worker in mill.workers() { stranded_notes(mill, sheet, worker).is_empty() } by {
    no_note_is_stranded(mill, sheet, full, worker)
  }

  prove all_slips(mill, sheet).is_empty()
  prove all_crowding(mill, sheet).is_empty()
  prove shortages(mill, sheet).is_empty()
}

proof fn row_is_sound(mill: Mill, sheet: Sheet, full: Sheet, worker: Worker) {
  require completes(mill, sheet, full), worker < mill.cards.size
  claim slips(mill, sheet, worker).is_empty()
  claim has_room(mill, sheet, worker)

  prove keeps_card(mill, full, mill.workers()[worker])

  workload.owed_shifts_go_in_openings(mill, sheet, full, worker)
  workload.worked_shifts_fit(
    full,
    worker,
    openings(mill, sheet, worker),
    shifts_owed(mill, sheet, worker),
    mill.cards[worker].min_break,
  )
}

proof fn no_note_is_stranded(mill: Mill, sheet: Sheet, full: Sheet, worker: Worker) {
  require completes(mill, sheet, full), worker < mill.cards.size
  claim stranded_notes(mill, sheet, worker).is_empty()

  prove every shift: Shift {
    if sheet.at(worker, shift) is :duty {
      mill.machines.any(machine => is_available(mill, sheet, worker, shift, machine))
    }
  } by {
    if full.at(worker, shift) is :runs(machine) {
      availability.nobody_is_wrongly_ruled_out(mill, sheet, full, worker, shift, machine)
    }
  }
}

proof fn is_not_crowded(mill: Mill, sheet: Sheet, full: Sheet, shift: Shift) {
  require completes(mill, sheet, full)
  claim crowding(mill, sheet, shift).is_empty()

  prove every machine in mill.machines {
    roster.operators(mill, sheet, shift, machine).size <= 1
  } by {
    counting.no_more(
      mill.workers(),
      worker => sheet.runs(worker, shift, machine),
      worker => full.runs(worker, shift, machine),
    )
  }
}

proof fn true_remark_could_be(mill: Mill, sheet: Sheet, full: Sheet, remark: Remark) {
  require completes(mill, sheet, full), bears_out(full, remark)
  require remark.giver < mill.cards.size, remark.taker < mill.cards.size
  claim could_be_true(mill, sheet, remark)

  prove every shift: Shift {
    every machine: Machine {
      if roster.hands_over(full, remark, shift, machine) {
        could_hand_over(mill, sheet, remark, shift, machine)
      }
    }
  } by {
    true_handover_could_be(mill, sheet, full, remark, shift, machine)
  }
}

pub proof fn true_handover_could_be(
  mill: Mill,
  sheet: Sheet,
  full: Sheet,
  remark: Remark,
  shift: Shift,
  machine: Machine,
) {
  require completes(mill, sheet, full),
    remark.giver < mill.cards.size,
    remark.taker < mill.cards.size
  require roster.hands_over(full, remark, shift, machine)
  claim could_hand_over(mill, sheet, remark, shift, machine)

  availability.nobody_is_wrongly_ruled_out(mill, sheet, full, remark.giver, shift, machine)
  availability.nobody_is_wrongly_ruled_out(
    mill,
    sheet,
    full,
    remark.taker,
    week.after(shift),
    machine,
  )
}
