// Proves that `find` leaves no warning out, and gives no false alarm.
part of troubles

spec fn lists_breaches_on(
  found: [Trouble],
  mill: Mill,
  sheet: Sheet,
  worker: Worker,
  shift: Shift,
) -> Bool {
  require worker < mill.cards.size

  card = mill.cards[worker]
  (if sheet.at(worker, shift) is :runs(machine) and not card.skills.has(machine) {
    found.has(:untrained(Square { worker, shift }, machine))
  })
    and if sheet.works(worker, shift)
        and called_back(sheet, worker, shift, card.min_break) is some(next) {
          found.has(:too_close(worker, shift, next))
        }
}

spec fn is_tidy(mill: Mill, sheet: Sheet, worker: Worker) -> Bool {
  require worker < mill.cards.size

  card = mill.cards[worker]
  roster.keeps_break(sheet, worker, card.min_break)
    and sheet.shifts_worked(worker) <= card.shifts
    and every shift: Shift {
      if sheet.at(worker, shift) is :runs(machine) { card.skills.has(machine) }
    }
}

// Every warning that's due is in one of the lists that `find` joins.
proof fn none_is_left_out(mill: Mill, sheet: Sheet, trouble: Trouble) {
  require is_due(mill, sheet, trouble)
  claim all_breaches(mill, sheet).has(trouble)
    or all_crowding(mill, sheet).has(trouble)
    or shortages(mill, sheet).has(trouble)
    or contradictions(mill, sheet).has(trouble)
    or lack_of_room(mill, sheet).has(trouble)
    or all_stranded_notes(mill, sheet).has(trouble)

  match trouble {
    :untrained(square, _) => {
      prove lists_breaches_on(
        breaches(mill, sheet, square.worker),
        mill,
        sheet,
        square.worker,
        square.shift,
      )
      breach_is_found(mill, sheet, square.worker, trouble)
    }
    :too_close(worker, first, _) => {
      prove lists_breaches_on(breaches(mill, sheet, worker), mill, sheet, worker, first)
      breach_is_found(mill, sheet, worker, trouble)
    }
    :too_many(worker) => breach_is_found(mill, sheet, worker, trouble)
    :crowded(shift, _) => {
      prove crowding(mill, sheet, shifts[shift]).has(trouble)
      prove shifts.flat_map(it => crowding(mill, sheet, it)).has(trouble)
    }
    :short(found) => {
      prove shifts[found.shift] == found.shift
      prove shifts
        .filter_map(shift => Trouble.short(try shortage.find(mill, sheet, shift)))
        .has(trouble)
    }
    :contradicts(_) => prove contradictions(mill, sheet).has(trouble)
    :no_room(worker) => {
      prove mill.workers()[worker] == worker
      prove mill.workers().filter(it => not has_room(mill, sheet, it)).has(worker)
      prove mill.workers()
        .filter(it => not has_room(mill, sheet, it))
        .map(it => Trouble.no_room(it))
        .has(trouble)
    }
    :stranded_note(_) => prove all_stranded_notes(mill, sheet).has(trouble)
  }
}

proof fn breach_is_found(mill: Mill, sheet: Sheet, worker: Worker, trouble: Trouble) {
  require worker < mill.cards.size, breaches(mill, sheet, worker).has(trouble)
  claim all_breaches(mill, sheet).has(trouble)

  prove mill.workers()[worker] == worker
}

// A sheet that can still be finished never gets a warning of any kind.
pub proof fn is_never_a_false_alarm(mill: Mill, sheet: Sheet, full: Sheet) {
  require completes(mill, sheet, full)
  claim find(mill, sheet).is_empty()

  prove every worker in mill.workers() {
    breaches(mill, sheet, worker).is_empty() and has_room(mill, sheet, worker)
  } by {
    row_is_sound(mill, sheet, full, worker)
  }

  prove every shift in shifts { crowding(mill, sheet, shift).is_empty() } by {
    is_not_crowded(mill, sheet, full, shift)
  }

  prove every shift in shifts { shortage.find(mill, sheet, shift) is none } by {
    shortage.is_never_a_false_alarm(mill, sheet, full, shift)
  }

  prove every remark in mill.remarks { could_be_true(mill, sheet, remark) } by {
    handovers.true_remark_could_be(mill, sheet, full, remark)
  }

  prove every worker in mill.workers() { stranded_notes(mill, sheet, worker).is_empty() } by {
    no_note_is_stranded(mill, sheet, full, worker)
  }

  prove all_breaches(mill, sheet).is_empty()
  prove all_crowding(mill, sheet).is_empty()
  prove shortages(mill, sheet).is_empty()
}

proof fn row_is_sound(mill: Mill, sheet: Sheet, full: Sheet, worker: Worker) {
  require completes(mill, sheet, full), worker < mill.cards.size
  claim breaches(mill, sheet, worker).is_empty()
  claim has_room(mill, sheet, worker)

  prove keeps_card(mill, full, mill.workers()[worker])

  workload.owed_shifts_go_in_openings(mill, sheet, full, worker)
  workload.worked_shifts_fit(
    full,
    worker,
    openings(mill, sheet, worker),
    shifts_owed(mill, sheet, worker),
    mill.cards[worker].min_break,
  )
}

proof fn no_note_is_stranded(mill: Mill, sheet: Sheet, full: Sheet, worker: Worker) {
  require completes(mill, sheet, full), worker < mill.cards.size
  claim stranded_notes(mill, sheet, worker).is_empty()

  prove every shift: Shift {
    if sheet.at(worker, shift) is :duty {
      is_available_for_any(mill, sheet, worker, shift, mill.machines)
    }
  } by {
    if full.at(worker, shift) is :runs(machine) {
      availability.nobody_is_wrongly_ruled_out(mill, sheet, full, worker, shift, machine)
    }
  }
}

proof fn is_not_crowded(mill: Mill, sheet: Sheet, full: Sheet, shift: Shift) {
  require completes(mill, sheet, full)
  claim crowding(mill, sheet, shift).is_empty()

  prove every machine in mill.machines {
    roster.operators(mill, sheet, shift, machine).size <= 1
  } by {
    counting.no_more(
      mill.workers(),
      worker => sheet.runs(worker, shift, machine),
      worker => full.runs(worker, shift, machine),
    )
  }
}
