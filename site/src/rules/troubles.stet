// The warnings, each of which shows that a sheet can't be finished as it stands. A sheet that has
// none may still be a dead end.
import ./availability { is_available_for_any }
import ./cards { completes }
import ./counting
import ./due { cuts_break_short, is_due, is_lost }
import ./handovers { could_be_true }
import ./mill { Break, Machine, Mill, Worker }
import ./roster { keeps_card }
import ./sheet { Sheet, Square }
import ./shortage { Shortage }
import ./week { Shift, shifts }
import ./workload { has_room, openings, shifts_owed }

part trouble_proofs

pub type Trouble =
  | untrained(Square, Machine)
  | too_close(worker: Worker, first: Shift, second: Shift)
  | too_many(Worker)
  | crowded(Shift, Machine)
  | short(Shortage)
  | contradicts(remark: Size)
  | no_room(Worker)
  | stranded_note(Square)

// Whether the mark in this square is one of those at fault.
pub fn Trouble.blames(self, sheet: Sheet, square: Square) -> Bool {
  match self {
    :untrained(at, _) | :stranded_note(at) => at == square
    :too_close(worker, first, second) =>
      square.worker == worker and (square.shift == first or square.shift == second)
    :crowded(shift, machine) => square.shift == shift and sheet.runs(square.worker, shift, machine)
    :too_many(_) | :short(_) | :contradicts(_) | :no_room(_) => false
  }
}

// Breaches of a card come first, since the other troubles often follow from one.
pub fn find(mill: Mill, sheet: Sheet) -> List<Trouble> {
  claim every trouble in result { is_due(mill, sheet, trouble) }
  claim every trouble: Trouble {
    if is_due(mill, sheet, trouble) { result.has(trouble) }
  } by {
    none_is_left_out(mill, sheet, trouble)
  }

  all_breaches(mill, sheet)
    + all_crowding(mill, sheet)
    + shortages(mill, sheet)
    + contradictions(mill, sheet)
    + lack_of_room(mill, sheet)
    + all_stranded_notes(mill, sheet)
}

fn all_breaches(mill: Mill, sheet: Sheet) -> List<Trouble> {
  claim every trouble in result { is_due(mill, sheet, trouble) }

  mill.workers().flat_map(worker => breaches(mill, sheet, worker))
}

fn all_crowding(mill: Mill, sheet: Sheet) -> List<Trouble> {
  claim every trouble in result { is_due(mill, sheet, trouble) }

  shifts.flat_map(shift => crowding(mill, sheet, shift))
}

fn shortages(mill: Mill, sheet: Sheet) -> List<Trouble> {
  claim every trouble in result { is_due(mill, sheet, trouble) }

  shifts.filter_map(shift => Trouble.short(try shortage.find(mill, sheet, shift)))
}

fn lack_of_room(mill: Mill, sheet: Sheet) -> List<Trouble> {
  claim every trouble in result { is_due(mill, sheet, trouble) }

  mill.workers()
    .filter(worker => not has_room(mill, sheet, worker))
    .map(worker => Trouble.no_room(worker))
}

fn all_stranded_notes(mill: Mill, sheet: Sheet) -> List<Trouble> {
  claim every trouble in result { is_due(mill, sheet, trouble) }
  claim every square: Square {
    if is_due(mill, sheet, :stranded_note(square)) { result.has(:stranded_note(square)) }
  }

  mill.workers().flat_map(worker => stranded_notes(mill, sheet, worker))
}

// The worker's on-duty notes that have no machine left. A note that cuts a break short or is a
// shift too many has none either, but `breaches` reports that.
fn stranded_notes(mill: Mill, sheet: Sheet, worker: Worker) -> List<Trouble> {
  require worker < mill.cards.size
  claim every trouble in result { is_due(mill, sheet, trouble) }
  claim every shift: Shift {
    trouble = Trouble.stranded_note(Square { worker, shift })
    if is_due(mill, sheet, trouble) { result.has(trouble) }
  }

  shifts
    .filter(shift => {
      sheet.at(worker, shift) is :duty
        and cards.shift_obstacle(mill, sheet, worker, shift) is none
        and not is_available_for_any(mill, sheet, worker, shift, mill.machines)
    })
    .map(shift => Trouble.stranded_note(Square { worker, shift }))
}

// The ways in which the worker's row goes against their card.
fn breaches(mill: Mill, sheet: Sheet, worker: Worker) -> List<Trouble> {
  require worker < mill.cards.size
  claim if is_tidy(mill, sheet, worker) { result.is_empty() }
  claim every trouble in result { is_due(mill, sheet, trouble) }
  claim every shift: Shift { lists_breaches_on(result, mill, sheet, worker, shift) }
  claim if is_due(mill, sheet, :too_many(worker)) { result.has(:too_many(worker)) }

  card = mill.cards[worker]
  var found = List<Trouble>()
  for shift in shifts {
    if sheet.at(worker, shift) is :runs(machine) and not card.skills.has(machine) {
      found.push(:untrained(Square { worker, shift }, machine))
    }

    if sheet.works(worker, shift)
        and called_back(sheet, worker, shift, card.min_break) is some(next) {
      found.push(:too_close(worker, shift, next))
    }
  }

  if shifts_owed(mill, sheet, worker) < 0 { found.push(:too_many(worker)) }
  found
}

// The first shift that the worker is down for during their break after this one.
fn called_back(sheet: Sheet, worker: Worker, shift: Shift, min_break: Break) -> Shift? {
  claim every next: Shift {
    (result == some(next)) == cuts_break_short(sheet, worker, shift, next, min_break)
  }

  for later in 1..=min_break {
    next = (shift + later) % week.shift_count
    if sheet.works(worker, next) { return next }
  }

  none
}

fn crowding(mill: Mill, sheet: Sheet, shift: Shift) -> List<Trouble> {
  claim every trouble in result { is_due(mill, sheet, trouble) }
  claim every machine in mill.machines {
    if is_due(mill, sheet, :crowded(shift, machine)) { result.has(:crowded(shift, machine)) }
  }

  mill.machines
    .filter(machine => roster.operators(mill, sheet, shift, machine).size > 1)
    .map(machine => Trouble.crowded(shift, machine))
}

fn contradictions(mill: Mill, sheet: Sheet) -> List<Trouble> {
  claim result.is_empty() == mill.remarks.all(remark => could_be_true(mill, sheet, remark))
  claim every trouble in result { is_due(mill, sheet, trouble) }
  claim every index, remark in mill.remarks {
    if is_lost(mill, sheet, remark) { result.has(:contradicts(index)) }
  }

  var found = List<Trouble>()
  for index, remark in mill.remarks {
    if not could_be_true(mill, sheet, remark) { found.push(:contradicts(index)) }
  }

  found
}
