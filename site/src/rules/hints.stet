// Finds the plainest next step on a sheet, and solves a sheet by taking one step after another.
import ./cards { completes }
import ./mill { Mill }
import ./reasons { Move, Reason }
import ./sheet { Sheet, Square }
import ./shortage
import ./soundness { agrees }
import ./week { shifts }

pub data Hint { reason: Reason, moves: List<Move> }

spec fn is_forced(mill: Mill, sheet: Sheet, moves: [Move]) -> Bool {
  every full: Sheet {
    if completes(mill, sheet, full) {
      every move in moves { agrees(full, move) }
    }
  }
}

pub fn next(mill: Mill, sheet: Sheet) -> Hint? {
  // A hint is never a guess: every way of finishing the sheet has the marks that it gives.
  claim if result is some(hint) {
    not hint.moves.is_empty() and is_forced(mill, sheet, hint.moves)
  }

  for reason in worth_trying(mill, sheet) {
    moves = reasons.moves(mill, sheet, reason).filter(move => is_news(sheet, move))
    if moves.is_empty() { continue }
    prove every full: Sheet {
      if completes(mill, sheet, full) {
        every move in moves { agrees(full, move) }
      }
    } by {
      soundness.every_reason_is_sound(mill, sheet, full, reason)
    }

    return Hint { reason, moves }
  }

  none
}

// The reasons that might apply, in the order that a person would look for them.
fn worth_trying(mill: Mill, sheet: Sheet) -> List<Reason> {
  workers = mill.workers()
  var found = List<Reason>()
  for worker in workers {
    for shift in shifts {
      if sheet.at(worker, shift) is :duty { found.push(:on_duty(Square { worker, shift })) }
    }
  }

  for index in 0..mill.remarks.size {
    for shift in shifts { found.push(:handover(index, shift)) }
  }

  idle = shifts.map(
    shift => mill.machines.filter(machine => not cards.is_taken(mill, sheet, shift, machine))
  )
  for machines in shortage.groups {
    for shift in shifts {
      if machines.all(machine => idle[shift].has(machine)) { found.push(:group(shift, machines)) }
    }
  }

  for worker in workers { found.push(:needs_shifts(worker)) }
  for worker in workers { found.push(:needs_room(worker)) }
  found
}

// Whether the move says more about its square than the sheet does already.
fn is_news(sheet: Sheet, move: Move) -> Bool {
  match sheet.at(move.square.worker, move.square.shift) {
    :blank => true
    :duty => move.mark is :runs(_)
    :rest | :runs(_) => false
  }
}

pub fn Hint.apply(self, edit sheet: Sheet) {
  claim every full: Sheet {
    if (old sheet).allows(full) and @moves.all(move => agrees(full, move)) { sheet.allows(full) }
  }

  for move in @moves {
    invariant every full: Sheet {
      if (old sheet).allows(full) and @moves.all(other => agrees(full, other)) {
        sheet.allows(full)
      }
    }

    sheet.set(move.square.worker, move.square.shift, move.mark)
  }
}

// Follows hints until there are no more, and returns the sheet that they lead to.
pub fn follow(mill: Mill, start: Sheet) -> Sheet {
  // No way of finishing the sheet is lost on the way.
  claim every full: Sheet {
    if completes(mill, start, full) { completes(mill, result, full) }
  }

  var sheet = start
  while next(mill, sheet) is some(hint) {
    invariant every full: Sheet {
      if completes(mill, start, full) { completes(mill, sheet, full) }
    }

    hint.apply(edit sheet)
  }

  sheet
}
