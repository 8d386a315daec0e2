// Whether a handover, and so a remark, could still come true on a sheet that's partly filled in.
import ./availability { is_available }
import ./cards { completes }
import ./due { is_lost }
import ./mill { Machine, Mill, Remark }
import ./roster { bears_out }
import ./sheet { Sheet }
import ./week { Shift, shifts }

pub fn could_be_true(mill: Mill, sheet: Sheet, remark: Remark) -> Bool {
  claim result == not is_lost(mill, sheet, remark)

  match remark.says {
    :ending(shift) =>
      Machine.all.any(machine => could_hand_over(mill, sheet, remark, shift, machine))
    :sometime(machine) => shifts.any(shift => could_hand_over(mill, sheet, remark, shift, machine))
    :always_to(machine) => shifts.all(shift => {
      not sheet.runs(remark.giver, shift, machine)
        or could_hand_over(mill, sheet, remark, shift, machine)
    })
    :always_from(machine) => shifts.all(shift => {
      not sheet.runs(remark.taker, week.after(shift), machine)
        or could_hand_over(mill, sheet, remark, shift, machine)
    })
    :not_once => roster.is_true(sheet, remark)
  }
}

pub fn could_hand_over(
  mill: Mill,
  sheet: Sheet,
  remark: Remark,
  shift: Shift,
  machine: Machine,
) -> Bool {
  is_available(mill, sheet, remark.giver, shift, machine)
    and is_available(mill, sheet, remark.taker, week.after(shift), machine)
}

pub proof fn true_remark_could_be(mill: Mill, sheet: Sheet, full: Sheet, remark: Remark) {
  require completes(mill, sheet, full), bears_out(full, remark)
  require remark.giver < mill.cards.size, remark.taker < mill.cards.size
  claim could_be_true(mill, sheet, remark)

  prove every shift: Shift {
    every machine: Machine {
      if roster.hands_over(full, remark, shift, machine) {
        could_hand_over(mill, sheet, remark, shift, machine)
      }
    }
  } by {
    true_handover_could_be(mill, sheet, full, remark, shift, machine)
  }
}

pub proof fn true_handover_could_be(
  mill: Mill,
  sheet: Sheet,
  full: Sheet,
  remark: Remark,
  shift: Shift,
  machine: Machine,
) {
  require completes(mill, sheet, full),
    remark.giver < mill.cards.size,
    remark.taker < mill.cards.size
  require roster.hands_over(full, remark, shift, machine)
  claim could_hand_over(mill, sheet, remark, shift, machine)

  availability.nobody_is_wrongly_ruled_out(mill, sheet, full, remark.giver, shift, machine)
  availability.nobody_is_wrongly_ruled_out(
    mill,
    sheet,
    full,
    remark.taker,
    week.after(shift),
    machine,
  )
}
