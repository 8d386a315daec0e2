// Finds the plainest next step on a sheet, and solves a sheet by taking one step after another.
import ./cards
import ./mill { Mill }
import ./reasons { Move, Reason }
import ./sheet { Sheet, Square }
import ./shortage
import ./week { shifts }

pub data Hint { reason: Reason, moves: List<Move> }

pub fn next(mill: Mill, sheet: Sheet) -> Hint? {
  for reason in worth_trying(mill, sheet) {
    moves = reasons.moves(mill, sheet, reason).filter(move => is_news(sheet, move))
    if not moves.is_empty() { return Hint { reason, moves } }
  }

  none
}

// The reasons that might apply, in the order that a person would look for them.
fn worth_trying(mill: Mill, sheet: Sheet) -> List<Reason> {
  workers = mill.workers()
  var found = List<Reason>()
  for worker in workers {
    for shift in shifts {
      if sheet.at(worker, shift) is :duty { found.push(:on_duty(Square { worker, shift })) }
    }
  }

  for index in 0..mill.remarks.size {
    for shift in shifts { found.push(:handover(index, shift)) }
  }

  idle = shifts.map(
    shift => mill.machines.filter(machine => not cards.is_taken(mill, sheet, shift, machine))
  )
  for machines in shortage.groups {
    for shift in shifts {
      if machines.all(machine => idle[shift].has(machine)) { found.push(:group(shift, machines)) }
    }
  }

  for worker in workers { found.push(:needs_shifts(worker)) }
  for worker in workers { found.push(:needs_room(worker)) }
  found
}

// Whether the move says more about its square than the sheet does already.
fn is_news(sheet: Sheet, move: Move) -> Bool {
  match sheet.at(move.square.worker, move.square.shift) {
    :blank => true
    :duty => move.mark is :runs(_)
    :rest | :runs(_) => false
  }
}

pub fn Hint.apply(self, edit sheet: Sheet) {
  for move in @moves { sheet.set(move.square.worker, move.square.shift, move.mark) }
}

// Follows hints until there are no more, and returns the sheet that they lead to.
pub fn follow(mill: Mill, start: Sheet) -> Sheet {
  var sheet = start
  while next(mill, sheet) is some(hint) { hint.apply(edit sheet) }
  sheet
}
