// What makes a sheet a finished roster. A square that's left blank counts as rest.
import ./mill { Break, Machine, Mill, Remark, Worker }
import ./sheet { Sheet }
import ./week { Shift, are_too_close, shift_count, shifts }

// The rules of the game, written for the prover.
pub spec fn keeps_rules(mill: Mill, sheet: Sheet) -> Bool {
  has_one_each = every shift: Shift {
    every machine in mill.machines {
      mill.workers().count(worker => sheet.runs(worker, shift, machine)) == 1
    }
  }

  has_one_each
    and every worker in mill.workers() { keeps_card(mill, sheet, worker) }
    and every remark in mill.remarks { bears_out(sheet, remark) }
}

pub spec fn keeps_card(mill: Mill, sheet: Sheet, worker: Worker) -> Bool {
  require worker < mill.cards.size

  card = mill.cards[worker]
  is_qualified = every shift: Shift {
    if sheet.works(worker, shift) {
      sheet.at(worker, shift) is :runs(machine)
        and mill.machines.has(machine)
        and card.skills.has(machine)
    }
  }

  is_qualified
    and keeps_break(sheet, worker, card.min_break)
    and sheet.shifts_worked(worker) == card.shifts
}

pub spec fn keeps_break(sheet: Sheet, worker: Worker, min_break: Break) -> Bool {
  every shift: Shift {
    every later in 1..=min_break {
      not (sheet.works(worker, shift) and sheet.works(worker, (shift + later) % shift_count))
    }
  }
}

pub spec fn bears_out(sheet: Sheet, remark: Remark) -> Bool {
  (giver, taker) = (remark.giver, remark.taker)
  match remark.says {
    :ending(shift) => any machine: Machine { hands_over(sheet, remark, shift, machine) }
    :sometime(machine) => any shift: Shift { hands_over(sheet, remark, shift, machine) }
    :always_to(machine) => every shift: Shift {
      if sheet.runs(giver, shift, machine) { sheet.runs(taker, week.after(shift), machine) }
    }
    :always_from(machine) => every shift: Shift {
      if sheet.runs(taker, shift, machine) { sheet.runs(giver, week.before(shift), machine) }
    }
    :not_once => every shift: Shift {
      every machine: Machine { not hands_over(sheet, remark, shift, machine) }
    }
  }
}

pub fn is_finished(mill: Mill, sheet: Sheet) -> Bool {
  claim result == keeps_rules(mill, sheet)

  shifts.all(shift => is_staffed(mill, sheet, shift))
    and mill.workers().all(worker => follows_card(mill, sheet, worker))
    and mill.remarks.all(remark => is_true(sheet, remark))
}

pub fn is_staffed(mill: Mill, sheet: Sheet, shift: Shift) -> Bool {
  mill.machines.all(machine => operators(mill, sheet, shift, machine).size == 1)
}

// Everyone whom the sheet puts on this machine for this shift.
pub fn operators(mill: Mill, sheet: Sheet, shift: Shift, machine: Machine) -> List<Worker> {
  mill.workers().filter(worker => sheet.runs(worker, shift, machine))
}

fn follows_card(mill: Mill, sheet: Sheet, worker: Worker) -> Bool {
  require worker < mill.cards.size
  claim result == keeps_card(mill, sheet, worker)

  card = mill.cards[worker]
  is_qualified = shifts.all(shift => match sheet.at(worker, shift) {
    :blank | :rest => true
    :duty => false
    :runs(machine) => mill.machines.has(machine) and card.skills.has(machine)
  })

  is_qualified
    and is_rested(sheet, worker, card.min_break)
    and sheet.shifts_worked(worker) == card.shifts
}

pub fn is_rested(sheet: Sheet, worker: Worker, min_break: Break) -> Bool {
  claim result == keeps_break(sheet, worker, min_break)

  prove every one: Shift {
    every other: Shift {
      if keeps_break(sheet, worker, min_break)
          and sheet.works(worker, one)
          and sheet.works(worker, other) {
        not are_too_close(one, other, min_break)
      }
    }
  }

  shifts.all(
    shift => not sheet.works(worker, shift) or clash(sheet, worker, shift, min_break) is none
  )
}

// Counting a break forward from each shift comes to the same as measuring it both ways.
pub proof fn break_keeps_apart(
  sheet: Sheet,
  worker: Worker,
  min_break: Break,
  one: Shift,
  other: Shift,
) {
  claim if keeps_break(sheet, worker, min_break) and are_too_close(one, other, min_break) {
    not (sheet.works(worker, one) and sheet.works(worker, other))
  }
}

// The worker isn't down for anything within a break's length of this shift, on either side.
pub spec fn is_clear(sheet: Sheet, worker: Worker, shift: Shift, min_break: Break) -> Bool {
  every apart in 1..=min_break {
    not sheet.works(worker, (shift + apart) % shift_count)
      and not sheet.works(worker, (shift + shift_count - apart) % shift_count)
  }
}

// Another shift that the worker is down for, which is too close to this one.
pub fn clash(sheet: Sheet, worker: Worker, shift: Shift, min_break: Break) -> Shift? {
  claim if result is some(other) {
    sheet.works(worker, other) and are_too_close(shift, other, min_break)
  }

  claim (result is none) == is_clear(sheet, worker, shift, min_break)

  shifts.first_where(other => sheet.works(worker, other) and are_too_close(shift, other, min_break))
}

// Whether the remark's giver hands this machine to its taker at the end of this shift.
pub fn hands_over(sheet: Sheet, remark: Remark, shift: Shift, machine: Machine) -> Bool {
  claim result
    == (sheet.rows[remark.giver][shift] == :runs(machine)
      and sheet.rows[remark.taker][(shift + 1) % shift_count] == :runs(machine))

  sheet.runs(remark.giver, shift, machine) and sheet.runs(remark.taker, week.after(shift), machine)
}

pub fn is_true(sheet: Sheet, remark: Remark) -> Bool {
  claim result == bears_out(sheet, remark)

  match remark.says {
    :ending(shift) => Machine.all.any(machine => hands_over(sheet, remark, shift, machine))
    :sometime(machine) => shifts.any(shift => hands_over(sheet, remark, shift, machine))
    :always_to(machine) => shifts.all(shift => {
      not sheet.runs(remark.giver, shift, machine) or hands_over(sheet, remark, shift, machine)
    })
    :always_from(machine) => shifts.all(shift => {
      not sheet.runs(remark.taker, week.after(shift), machine)
        or hands_over(sheet, remark, shift, machine)
    })
    :not_once =>
      not shifts.any(shift => Machine.all.any(machine => hands_over(sheet, remark, shift, machine)))
  }
}

// However many weeks the roster is repeated for, nobody is called back before their break is over.
// Here shifts are counted from the first Monday on, without end.
pub proof fn nobody_is_ever_called_back_early(
  mill: Mill,
  sheet: Sheet,
  worker: Worker,
  first: Size,
  second: Size,
) {
  require is_finished(mill, sheet), worker < mill.cards.size, first < second
  require sheet.works(worker, first % shift_count), sheet.works(worker, second % shift_count)
  claim second - first - 1 >= mill.cards[worker].min_break

  break_keeps_apart(
    sheet,
    worker,
    mill.cards[worker].min_break,
    first % shift_count,
    second % shift_count,
  )
}

// No machine is ever left to run by itself, or left with someone who wasn't trained on it.
pub proof fn no_machine_is_ever_in_untrained_hands(
  mill: Mill,
  sheet: Sheet,
  shift: Shift,
  machine: Machine,
) {
  require is_finished(mill, sheet), mill.machines.has(machine)
  claim any worker in mill.workers() { sheet.runs(worker, shift, machine) }
  claim every worker in mill.workers() {
    if sheet.runs(worker, shift, machine) { mill.cards[worker].skills.has(machine) }
  }
}
