// What a player can count on when there's no warning. None of it is worded in terms of `is_due`, so
// it would stop holding if that left a rule out.
import ./availability { counts_as_available }
import ./mill { Machine, Mill, Remark, Worker }
import ./roster { bears_out, keeps_card, keeps_rules }
import ./sheet { Sheet, Square }
import ./shortage
import ./troubles
import ./due
import ./workload
import ./week { Shift, shift_count, shifts }

// Nobody is on a machine that they don't know, back before their break is over, or overworked.
pub proof fn no_card_is_broken(mill: Mill, sheet: Sheet, worker: Worker) {
  require troubles.find(mill, sheet).is_empty(), worker < mill.cards.size

  spec card = mill.cards[worker]
  claim every shift: Shift {
    every machine: Machine {
      if sheet.runs(worker, shift, machine) { card.skills.has(machine) }
    }
  } by {
    nothing_is_due(mill, sheet, :untrained(Square { worker, shift }, machine))
  }

  claim roster.keeps_break(sheet, worker, card.min_break)
  claim sheet.shifts_worked(worker) <= card.shifts

  prove every first: Shift {
    every second: Shift {
      not due.is_due(mill, sheet, :too_close(worker, first, second))
    }
  }

  nothing_is_due(mill, sheet, :too_many(worker))
}

pub proof fn no_machine_has_two_workers(mill: Mill, sheet: Sheet, shift: Shift, machine: Machine) {
  require troubles.find(mill, sheet).is_empty(), mill.machines.has(machine)
  claim mill.workers().count(worker => sheet.runs(worker, shift, machine)) <= 1

  nothing_is_due(mill, sheet, :crowded(shift, machine))
}

pub proof fn no_group_is_short(mill: Mill, sheet: Sheet, shift: Shift, machines: [Machine]) {
  require troubles.find(mill, sheet).is_empty(), shortage.is_group(mill, machines)
  claim shortage.available_for(mill, sheet, shift, machines).size >= machines.size

  if shortage.is_short(mill, sheet, shift, machines) {
    shortage.the_smallest_is_found(mill, sheet, shift, machines)
  }
}

// Nobody is left building on a note that could never be given a machine. So the notes that are
// spared this warning always have another.
pub proof fn every_note_has_a_machine(mill: Mill, sheet: Sheet, worker: Worker, shift: Shift) {
  require troubles.find(mill, sheet).is_empty(), worker < mill.cards.size
  require sheet.at(worker, shift) is :duty
  claim any machine in mill.machines { counts_as_available(mill, sheet, worker, shift, machine) }

  no_card_is_broken(mill, sheet, worker)
  nothing_is_due(mill, sheet, :stranded_note(Square { worker, shift }))
}

// A player who has nothing left to fill in is never left wondering what's wrong.
pub proof fn a_full_sheet_is_finished(mill: Mill, sheet: Sheet) {
  require troubles.find(mill, sheet).is_empty(), is_full(mill, sheet)
  claim keeps_rules(mill, sheet)

  prove every shift: Shift {
    every machine in mill.machines {
      mill.workers().count(worker => sheet.runs(worker, shift, machine)) == 1
    }
  } by {
    no_machine_has_two_workers(mill, sheet, shift, machine)
  }

  prove every worker in mill.workers() { keeps_card(mill, sheet, worker) } by {
    card_is_kept(mill, sheet, worker)
  }

  prove every index, remark in mill.remarks { bears_out(sheet, remark) } by {
    nothing_is_due(mill, sheet, :contradicts(index))
    remark_is_true(mill, sheet, remark)
  }
}

// Every machine has someone on every shift, and no on-duty note is left. Rests may be blank.
spec fn is_full(mill: Mill, sheet: Sheet) -> Bool {
  every shift: Shift {
    (every machine in mill.machines {
      any worker in mill.workers() { sheet.runs(worker, shift, machine) }
    }) and every worker in mill.workers() { sheet.at(worker, shift) is not :duty }
  }
}

proof fn card_is_kept(mill: Mill, sheet: Sheet, worker: Worker) {
  require troubles.find(mill, sheet).is_empty(), is_full(mill, sheet), worker < mill.cards.size
  claim keeps_card(mill, sheet, worker)

  no_card_is_broken(mill, sheet, worker)
  nothing_is_due(mill, sheet, :no_room(worker))
  prove mill.workers()[worker] == worker
  prove workload.openings(mill, sheet, worker).is_empty()
}

proof fn remark_is_true(mill: Mill, sheet: Sheet, remark: Remark) {
  require is_full(mill, sheet), not due.is_lost(mill, sheet, remark)
  claim bears_out(sheet, remark)

  prove every shift: Shift {
    every machine: Machine {
      due.is_missed(mill, sheet, remark, shift, machine)
        or roster.hands_over(sheet, remark, shift, machine)
    }
  }
}

proof fn nothing_is_due(mill: Mill, sheet: Sheet, trouble: troubles.Trouble) {
  require troubles.find(mill, sheet).is_empty()
  claim not due.is_due(mill, sheet, trouble)
}
