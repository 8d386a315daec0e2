// How a remark stands on a sheet that may be only partly filled in.
import ./counting
import ./due
import ./handovers
import ./mill { Machine, Mill, Remark, Worker }
import ./roster
import ./sheet { Sheet }
import ./week { Shift, shifts }

pub type Standing = open | borne_out | contradicted

pub fn of(mill: Mill, sheet: Sheet, remark: Remark) -> Standing {
  claim (result == :contradicted) == due.is_lost(mill, sheet, remark)

  if not handovers.could_be_true(mill, sheet, remark) { return :contradicted }
  if roster.is_true(sheet, remark) and is_final(mill, sheet, remark) { :borne_out } else { :open }
}

// An "always" or a "never" could still be broken until the rows that it's about are complete.
fn is_final(mill: Mill, sheet: Sheet, remark: Remark) -> Bool {
  match remark.says {
    :ending(_) | :sometime(_) => true
    :always_to(_) => is_placed(mill, sheet, remark.giver)
    :always_from(_) => is_placed(mill, sheet, remark.taker)
    :not_once => is_placed(mill, sheet, remark.giver) and is_placed(mill, sheet, remark.taker)
  }
}

fn is_placed(mill: Mill, sheet: Sheet, worker: Worker) -> Bool {
  shifts.count(shift => sheet.at(worker, shift) is :runs(_)) == mill.cards[worker].shifts
}

// A remark that's ticked off stays true however the sheet is filled in, as long as nobody is given
// too many shifts.
pub proof fn a_tick_is_never_early(mill: Mill, sheet: Sheet, later: Sheet, remark: Remark) {
  require remark.giver < mill.cards.size, remark.taker < mill.cards.size
  require of(mill, sheet, remark) == :borne_out, sheet.allows(later)
  require later.shifts_worked(remark.giver) <= mill.cards[remark.giver].shifts
  require later.shifts_worked(remark.taker) <= mill.cards[remark.taker].shifts
  claim roster.bears_out(later, remark)

  placed_row_is_final(mill, sheet, later, remark.giver)
  placed_row_is_final(mill, sheet, later, remark.taker)
}

proof fn placed_row_is_final(mill: Mill, sheet: Sheet, later: Sheet, worker: Worker) {
  require worker < mill.cards.size,
    sheet.allows(later),
    later.shifts_worked(worker) <= mill.cards[worker].shifts
  claim every shift: Shift {
    every machine: Machine {
      if is_placed(mill, sheet, worker) and later.runs(worker, shift, machine) {
        sheet.runs(worker, shift, machine)
      }
    }
  } by {
    if sheet.at(worker, shift) is not :runs(_) {
      counting.fewer(
        shifts,
        other => sheet.at(worker, other) is :runs(_),
        other => later.works(worker, other),
        shift,
      )
    }
  }
}

pub proof fn a_finished_roster_ticks_them_all(mill: Mill, sheet: Sheet, remark: Remark) {
  require roster.keeps_rules(mill, sheet), mill.remarks.has(remark)
  claim of(mill, sheet, remark) == :borne_out

  prove every worker in mill.workers() { is_placed(mill, sheet, worker) } by {
    count_same(
      shifts,
      shift => sheet.at(worker, shift) is :runs(_),
      shift => sheet.works(worker, shift),
    )
  }

  prove mill.workers()[remark.giver] == remark.giver
    and mill.workers()[remark.taker] == remark.taker
}
