// Proves that each kind of reason only leads to marks that every finished roster agrees with.
// Throughout, `full` stands for any way of finishing `sheet`.
import ./availability { is_available, is_available_for_any }
import ./cards { completes }
import ./counting
import ./handovers
import ./mill { Machine, Mill, Remark, Worker }
import ./reasons { Move, Reason, put_to_work, without }
import ./roster { bears_out, hands_over, keeps_card }
import ./sheet { Sheet, Square }
import ./shortage { workers_for }
import ./week { Shift, shifts }
import ./workload { clear_of, openings, shifts_owed }

pub spec fn agrees(full: Sheet, move: Move) -> Bool { move.mark.allows(full.holds(move.square)) }

pub proof fn every_reason_is_sound(mill: Mill, sheet: Sheet, full: Sheet, reason: Reason) {
  require completes(mill, sheet, full)
  claim every move in reasons.moves(mill, sheet, reason) { agrees(full, move) }

  match reason {
    :group(shift, machines) => group_is_sound(mill, sheet, full, shift, machines)
    :on_duty(square) => duty_is_sound(mill, sheet, full, square)
    :handover(index, shift) => if index < mill.remarks.size {
      handover_is_sound(mill, sheet, full, mill.remarks[index], shift)
    }
    :needs_shifts(worker) => needed_shifts_are_sound(mill, sheet, full, worker)
    :needs_room(worker) => needed_rests_are_sound(mill, sheet, full, worker)
    :forced_rest(worker) => forced_rests_are_sound(mill, sheet, full, worker)
  }
}

proof fn running_one_of(
  mill: Mill,
  sheet: Sheet,
  full: Sheet,
  worker: Worker,
  shift: Shift,
  among: [Machine],
) {
  require completes(mill, sheet, full), worker < mill.cards.size
  require among.any(machine => full.runs(worker, shift, machine))
  claim agrees(full, put_to_work(mill, sheet, worker, shift, among))

  if full.at(worker, shift) is :runs(machine) {
    availability.nobody_is_wrongly_ruled_out(mill, sheet, full, worker, shift, machine)
  }
}

proof fn working(mill: Mill, sheet: Sheet, full: Sheet, worker: Worker, shift: Shift) {
  require completes(mill, sheet, full), worker < mill.cards.size, full.works(worker, shift)
  claim agrees(full, put_to_work(mill, sheet, worker, shift, mill.machines))

  running_one_of(mill, sheet, full, worker, shift, mill.machines)
}

proof fn group_is_sound(
  mill: Mill,
  sheet: Sheet,
  full: Sheet,
  shift: Shift,
  machines: List<Machine>,
) {
  require completes(mill, sheet, full)
  claim every move in reasons.group_moves(mill, sheet, shift, machines) { agrees(full, move) }

  workers = workers_for(mill, sheet, shift, machines)
  if not shortage.is_group(mill, machines) or workers.size != machines.size { return }
  prove every worker in workers {
    agrees(full, put_to_work(mill, sheet, worker, shift, machines))
  } by {
    nobody_can_be_spared(mill, sheet, full, shift, machines, worker)
    running_one_of(mill, sheet, full, worker, shift, machines)
  }
}

// If one of them did something else, the rest would be too few for the group.
proof fn nobody_can_be_spared(
  mill: Mill,
  sheet: Sheet,
  full: Sheet,
  shift: Shift,
  machines: [Machine],
  spared: Worker,
) {
  require completes(mill, sheet, full), shortage.is_group(mill, machines)
  require workers_for(mill, sheet, shift, machines).size == machines.size
  require spared < mill.cards.size, is_available_for_any(mill, sheet, spared, shift, machines)
  claim machines.any(machine => full.runs(spared, shift, machine))

  if machines.any(machine => full.runs(spared, shift, machine)) { return }
  shortage.each_has_its_own_worker(mill, full, shift, machines)
  prove every worker in mill.workers() {
    every machine in machines {
      if full.runs(worker, shift, machine) { is_available(mill, sheet, worker, shift, machine) }
    }
  } by {
    availability.nobody_is_wrongly_ruled_out(mill, sheet, full, worker, shift, machine)
  }

  // The spared worker is counted among the available, but not among those at work.
  prove mill.workers()[spared] == spared
  prove mill.workers().count(worker => is_available_for_any(mill, sheet, worker, shift, machines))
    == machines.size
  counting.fewer(
    mill.workers(),
    worker => machines.any(machine => full.runs(worker, shift, machine)),
    worker => is_available_for_any(mill, sheet, worker, shift, machines),
    spared,
  )
}

proof fn duty_is_sound(mill: Mill, sheet: Sheet, full: Sheet, square: Square) {
  require completes(mill, sheet, full)
  claim every move in reasons.duty_moves(mill, sheet, square) { agrees(full, move) }

  if square.worker < mill.cards.size and sheet.at(square.worker, square.shift) is :duty {
    working(mill, sheet, full, square.worker, square.shift)
  }
}

proof fn handover_is_sound(mill: Mill, sheet: Sheet, full: Sheet, remark: Remark, shift: Shift) {
  require completes(mill, sheet, full), bears_out(full, remark)
  require remark.giver < mill.cards.size, remark.taker < mill.cards.size
  claim every move in reasons.handover_moves(mill, sheet, remark, shift) { agrees(full, move) }

  if not reasons.is_handover_certain(mill, sheet, remark, shift) { return }
  if remark.machine() is some(machine) {
    prove every other: Shift {
      if hands_over(full, remark, other, machine) {
        handovers.could_hand_over(mill, sheet, remark, other, machine)
      }
    } by {
      handovers.true_handover_could_be(mill, sheet, full, remark, other, machine)
    }

    prove hands_over(full, remark, shift, machine)

    // So the giver is on the machine that it names.
    running_one_of(mill, sheet, full, remark.giver, shift, [machine])

    // The taker has it on the shift after.
    running_one_of(mill, sheet, full, remark.taker, week.after(shift), [machine])
  } else {
    working(mill, sheet, full, remark.giver, shift)
    working(mill, sheet, full, remark.taker, week.after(shift))
  }
}

proof fn needed_shifts_are_sound(mill: Mill, sheet: Sheet, full: Sheet, worker: Worker) {
  require completes(mill, sheet, full)
  claim every move in reasons.needed_shifts(mill, sheet, worker) { agrees(full, move) }

  if worker >= mill.cards.size { return }
  open = openings(mill, sheet, worker)
  (owed, min_break) = (shifts_owed(mill, sheet, worker), mill.cards[worker].min_break)
  prove every shift in open {
    if not workload.can_fit(without(open, shift), owed, min_break) {
      agrees(full, put_to_work(mill, sheet, worker, shift, mill.machines))
    }
  } by {
    the_rest_fit_without(mill, sheet, full, worker, shift)
    working(mill, sheet, full, worker, shift)
  }
}

proof fn needed_rests_are_sound(mill: Mill, sheet: Sheet, full: Sheet, worker: Worker) {
  require completes(mill, sheet, full)
  claim every move in reasons.needed_rests(mill, sheet, worker) { agrees(full, move) }

  if worker >= mill.cards.size { return }
  open = openings(mill, sheet, worker)
  (owed, min_break) = (shifts_owed(mill, sheet, worker), mill.cards[worker].min_break)
  prove every shift in open {
    if full.works(worker, shift) {
      workload.can_fit(clear_of(without(open, shift), shift, min_break), owed - 1, min_break)
    }
  } by {
    the_rest_fit_without(mill, sheet, full, worker, shift)
  }
}

proof fn forced_rests_are_sound(mill: Mill, sheet: Sheet, full: Sheet, worker: Worker) {
  require completes(mill, sheet, full)
  claim every move in reasons.forced_rests(mill, sheet, worker) { agrees(full, move) }

  if worker >= mill.cards.size { return }
  prove keeps_card(mill, full, mill.workers()[worker])
  prove every shift: Shift {
    if full.works(worker, shift) {
      is_available_for_any(mill, sheet, worker, shift, mill.machines)
    }
  } by {
    if full.at(worker, shift) is :runs(machine) {
      availability.nobody_is_wrongly_ruled_out(mill, sheet, full, worker, shift, machine)
    }
  }
}

// Whether or not the worker has this shift, the others that they owe fit in their other openings.
proof fn the_rest_fit_without(mill: Mill, sheet: Sheet, full: Sheet, worker: Worker, shift: Shift) {
  require completes(mill, sheet, full), worker < mill.cards.size

  spec others = without(openings(mill, sheet, worker), shift)
  spec owed = shifts_owed(mill, sheet, worker)
  spec min_break = mill.cards[worker].min_break
  claim if full.works(worker, shift) {
    workload.can_fit(clear_of(others, shift, min_break), owed - 1, min_break)
  } else {
    workload.can_fit(others, owed, min_break)
  }

  open = openings(mill, sheet, worker)
  workload.owed_shifts_go_in_openings(mill, sheet, full, worker)
  counting.adds_up(
    open,
    other => other != shift and full.works(worker, other),
    other => other == shift and full.works(worker, other),
    other => full.works(worker, other),
  )

  prove shifts.count(other => other == shift) == 1
  prove open.count(other => other == shift and full.works(worker, other))
    <= Int(full.works(worker, shift))
  if full.works(worker, shift) {
    workload.clearing_keeps_work(full, worker, others, shift, min_break)
    workload.worked_shifts_fit(
      full,
      worker,
      clear_of(others, shift, min_break),
      owed - 1,
      min_break,
    )
  } else {
    workload.worked_shifts_fit(full, worker, others, owed, min_break)
  }
}
