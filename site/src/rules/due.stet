// When each warning is due, written for the prover. troubles.stet gives just these warnings.
import ./availability { counts_as_available }
import ./mill { Break, Machine, Mill, Remark, Worker }
import ./roster { bears_out }
import ./sheet { Sheet }
import ./shortage
import ./troubles { Trouble }
import ./week { Shift }
import ./workload { can_fit, openings }

pub spec fn is_due(mill: Mill, sheet: Sheet, trouble: Trouble) -> Bool {
  crew = mill.cards.size
  match trouble {
    :untrained(square, machine) => square.worker < crew
      and sheet.runs(square.worker, square.shift, machine)
      and not mill.cards[square.worker].skills.has(machine)
    :too_close(worker, first, second) => worker < crew
      and sheet.works(worker, first)
      and cuts_break_short(sheet, worker, first, second, mill.cards[worker].min_break)
    :too_many(worker) => worker < crew and sheet.shifts_worked(worker) > mill.cards[worker].shifts
    :crowded(shift, machine) => mill.machines.has(machine)
      and mill.workers().count(worker => sheet.runs(worker, shift, machine)) > 1
    :short(found) => shortage.find(mill, sheet, found.shift) == some(found)
    :contradicts(index) => index < mill.remarks.size and is_lost(mill, sheet, mill.remarks[index])
    :no_room(worker) => worker < crew
      and not can_fit(
        openings(mill, sheet, worker),
        mill.cards[worker].shifts - sheet.shifts_worked(worker),
        mill.cards[worker].min_break,
      )
    :stranded_note(square) => is_stranded(mill, sheet, square.worker, square.shift)
  }
}

// There's an on-duty note here with no machine left, which is neither too close to another of the
// worker's shifts nor one too many.
spec fn is_stranded(mill: Mill, sheet: Sheet, worker: Worker, shift: Shift) -> Bool {
  worker < mill.cards.size
    and sheet.at(worker, shift) is :duty
    and roster.is_clear(sheet, worker, shift, mill.cards[worker].min_break)
    and sheet.shifts_worked(worker) <= mill.cards[worker].shifts
    and every machine in mill.machines {
      not counts_as_available(mill, sheet, worker, shift, machine)
    }
}

// `second` is the worker's next shift after `first`, and it comes before their break is over.
pub spec fn cuts_break_short(
  sheet: Sheet,
  worker: Worker,
  first: Shift,
  second: Shift,
  min_break: Break,
) -> Bool {
  gap = (second - first).floor_mod(week.shift_count)
  1 <= gap <= min_break and sheet.works(worker, second) and every between in 1..gap {
    not sheet.works(worker, (first + between) % week.shift_count)
  }
}

// The remark denies a handover that's on the sheet, or needs one that its people aren't available
// for.
pub spec fn is_lost(mill: Mill, sheet: Sheet, remark: Remark) -> Bool {
  match remark.says {
    :ending(shift) => every machine: Machine { is_missed(mill, sheet, remark, shift, machine) }
    :sometime(machine) => every shift: Shift { is_missed(mill, sheet, remark, shift, machine) }
    :always_to(machine) => any shift: Shift {
      sheet.runs(remark.giver, shift, machine) and is_missed(mill, sheet, remark, shift, machine)
    }
    :always_from(machine) => any shift: Shift {
      sheet.runs(remark.taker, week.after(shift), machine)
        and is_missed(mill, sheet, remark, shift, machine)
    }
    :not_once => not bears_out(sheet, remark)
  }
}

pub spec fn is_missed(
  mill: Mill,
  sheet: Sheet,
  remark: Remark,
  shift: Shift,
  machine: Machine,
) -> Bool {
  not counts_as_available(mill, sheet, remark.giver, shift, machine)
    or not counts_as_available(mill, sheet, remark.taker, week.after(shift), machine)
}
