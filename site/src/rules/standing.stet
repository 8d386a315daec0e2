// How a remark stands on a sheet that may be only partly filled in.
import ./mill { Mill, Remark, Worker }
import ./roster
import ./sheet { Sheet }
import ./troubles
import ./week { shifts }

pub type Standing = open | borne_out | contradicted

pub fn of(mill: Mill, sheet: Sheet, remark: Remark) -> Standing {
  if not troubles.could_be_true(mill, sheet, remark) { return :contradicted }
  if roster.is_true(sheet, remark) and is_final(mill, sheet, remark) { :borne_out } else { :open }
}

// An "always" or a "never" could still be broken until the rows that it's about are complete.
fn is_final(mill: Mill, sheet: Sheet, remark: Remark) -> Bool {
  match remark.says {
    :ending(_) | :sometime(_) => true
    :always_to(_) => is_placed(mill, sheet, remark.giver)
    :always_from(_) => is_placed(mill, sheet, remark.taker)
    :not_once => is_placed(mill, sheet, remark.giver) and is_placed(mill, sheet, remark.taker)
  }
}

fn is_placed(mill: Mill, sheet: Sheet, worker: Worker) -> Bool {
  shifts.count(shift => sheet.at(worker, shift) is :runs(_)) == mill.cards[worker].shifts
}
