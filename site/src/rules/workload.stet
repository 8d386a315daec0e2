// Whether a worker can still fit in the shifts that their card asks for.
import ./availability { counts_as_available, is_available_for_any }
import ./cards { completes }
import ./counting
import ./mill { Break, Mill, Worker }
import ./roster { keeps_break, keeps_card }
import ./sheet { Sheet }
import ./week { Shift, are_too_close, shifts }

// It's negative for someone who's down for too many.
pub fn shifts_owed(mill: Mill, sheet: Sheet, worker: Worker) -> Int {
  require worker < mill.cards.size

  mill.cards[worker].shifts - sheet.shifts_worked(worker)
}

// The blank squares in which the worker could take some machine.
pub fn openings(mill: Mill, sheet: Sheet, worker: Worker) -> List<Shift> {
  claim result == shifts.filter(
    shift => sheet.at(worker, shift) is :blank
      and any machine in mill.machines { counts_as_available(mill, sheet, worker, shift, machine) }
  )

  shifts.filter(shift => is_opening(mill, sheet, worker, shift))
}

fn is_opening(mill: Mill, sheet: Sheet, worker: Worker, shift: Shift) -> Bool {
  sheet.at(worker, shift) is :blank
    and is_available_for_any(mill, sheet, worker, shift, mill.machines)
}

// Whether the shifts that the worker owes still fit in their openings.
pub fn has_room(mill: Mill, sheet: Sheet, worker: Worker) -> Bool {
  require worker < mill.cards.size

  can_fit(
    openings(mill, sheet, worker),
    shifts_owed(mill, sheet, worker),
    mill.cards[worker].min_break,
  )
}

// Whether `count` of these shifts can be worked, with the break kept between every two of them.
pub fn can_fit(open: [Shift], count: Int, min_break: Break) -> Bool {
  decreases open.size

  if count <= 0 { return true }
  if open.size < count { return false }
  can_fit(clear_of(open[1..], open[0], min_break), count - 1, min_break)
    or can_fit(open[1..], count, min_break)
}

// The shifts that are still possible for someone who works `worked`.
pub fn clear_of(open: [Shift], worked: Shift, min_break: Break) -> List<Shift> {
  claim result.size <= open.size
  claim every shift: Shift {
    result.has(shift) == (open.has(shift) and not are_too_close(worked, shift, min_break))
  }

  open.filter(shift => not are_too_close(worked, shift, min_break))
}

// Any shifts that a rested worker does work can be fitted in.
pub proof fn worked_shifts_fit(
  full: Sheet,
  worker: Worker,
  open: [Shift],
  count: Int,
  min_break: Break,
) {
  require keeps_break(full, worker, min_break)
  require count <= open.count(shift => full.works(worker, shift))
  claim can_fit(open, count, min_break)
  decreases open.size

  if count <= 0 or open.is_empty() { return }
  if full.works(worker, open[0]) {
    clearing_keeps_work(full, worker, open[1..], open[0], min_break)
    worked_shifts_fit(full, worker, clear_of(open[1..], open[0], min_break), count - 1, min_break)
  } else {
    worked_shifts_fit(full, worker, open[1..], count, min_break)
  }
}

pub proof fn clearing_keeps_work(
  full: Sheet,
  worker: Worker,
  open: [Shift],
  worked: Shift,
  min_break: Break,
) {
  require keeps_break(full, worker, min_break), full.works(worker, worked)
  claim clear_of(open, worked, min_break).count(shift => full.works(worker, shift))
    == open.count(shift => full.works(worker, shift))

  prove every shift in open {
    if full.works(worker, shift) { not are_too_close(worked, shift, min_break) }
  }
}

// However the sheet is finished, the shifts that a worker owes are all worked in their openings.
pub proof fn owed_shifts_go_in_openings(mill: Mill, sheet: Sheet, full: Sheet, worker: Worker) {
  require completes(mill, sheet, full), worker < mill.cards.size
  claim openings(mill, sheet, worker).count(shift => full.works(worker, shift))
    == shifts_owed(mill, sheet, worker)
  claim keeps_break(full, worker, mill.cards[worker].min_break)

  prove keeps_card(mill, full, mill.workers()[worker])
  prove every shift in shifts {
    if full.works(worker, shift) and not sheet.works(worker, shift) {
      is_opening(mill, sheet, worker, shift)
    }
  } by {
    if full.at(worker, shift) is :runs(machine) {
      availability.nobody_is_wrongly_ruled_out(mill, sheet, full, worker, shift, machine)
    }
  }

  counting.adds_up(
    shifts,
    shift => sheet.works(worker, shift),
    shift => is_opening(mill, sheet, worker, shift) and full.works(worker, shift),
    shift => full.works(worker, shift),
  )
}

expect can_fit([0, 2, 4, 6, 8, 10, 12], 7, 1) and not can_fit(shifts, 8, 1)
expect can_fit(shifts, 4, 2) and not can_fit(shifts, 5, 2)

// Taking the first opening would use up both of the others, one of them across the end of the week.
expect can_fit([0, 1, 13], 2, 1) and not can_fit([0, 1, 13], 2, 2)
