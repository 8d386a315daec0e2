// Finds the plainest next step on a sheet, and solves a sheet by taking one step after another.
import ./cards { completes }
import ./mill { Machine, Mill }
import ./progress { doubt, is_made, is_news }
import ./reasons { Kind, Move, Reason }
import ./sheet { Mark, Sheet, Square }
import ./shortage
import ./soundness { agrees }
import ./week { Shift, shifts }

pub data Hint { reason: Reason, moves: List<Move> }

// There's something to stamp, and each move tells the player something new about one of the crew.
pub spec fn is_useful(mill: Mill, sheet: Sheet, moves: [Move]) -> Bool {
  not moves.is_empty() and every move in moves {
    move.square.worker < mill.cards.size and is_news(sheet, move)
  }
}

// Every way of finishing the sheet has the marks that these moves give.
pub spec fn is_forced(mill: Mill, sheet: Sheet, moves: [Move]) -> Bool {
  every full: Sheet {
    if completes(mill, sheet, full) {
      every move in moves { agrees(full, move) }
    }
  }
}

// The reason that's shown is one that leads to these very marks, on this sheet.
pub fn Hint.is_explained(self, mill: Mill, sheet: Sheet) -> Bool {
  @moves.all(move => reasons.moves(mill, sheet, @reason).has(move))
}

// The order in which a person would look for them.
pub const usual_order: List<Kind> = [:plain, :group, :workload]

// Tries just these kinds of step, in this order.
pub fn next(mill: Mill, sheet: Sheet, kinds: [Kind] = usual_order) -> Hint? {
  // A hint is never a guess: every way of finishing the sheet has the marks that it gives.
  claim if result is some(hint) {
    is_useful(mill, sheet, hint.moves) and is_forced(mill, sheet, hint.moves)
  }

  claim if result is some(hint) { hint.is_explained(mill, sheet) }

  // It's of the first of these kinds that offers a step.
  spec first = kinds.first_where(kind => offers_step(mill, sheet, kind))
  claim if result is some(hint) { first == hint.reason.kind() } else { first is none }

  for kind in kinds {
    if first_useful(mill, sheet, reasons_of(mill, sheet, kind)) is some(hint) { return hint }
  }

  none
}

spec fn offers_step(mill: Mill, sheet: Sheet, kind: Kind) -> Bool {
  first_useful(mill, sheet, reasons_of(mill, sheet, kind)) is not none
}

fn reasons_of(mill: Mill, sheet: Sheet, kind: Kind) -> List<Reason> {
  claim every reason in result { reason.kind() == kind }

  match kind {
    :plain => plain_reasons(mill, sheet)
    :workload => workload_reasons(mill)
    :group => group_reasons(mill, sheet)
  }
}

fn first_useful(mill: Mill, sheet: Sheet, candidates: [Reason]) -> Hint? {
  claim if result is some(hint) {
    is_useful(mill, sheet, hint.moves) and is_forced(mill, sheet, hint.moves)
  }

  claim if result is some(hint) {
    hint.is_explained(mill, sheet) and candidates.has(hint.reason)
  }

  for reason in candidates {
    moves = reasons.moves(mill, sheet, reason).filter(move => is_news(sheet, move))
    if moves.is_empty() { continue }
    prove every full: Sheet {
      if completes(mill, sheet, full) {
        every move in moves { agrees(full, move) }
      }
    } by {
      soundness.every_reason_is_sound(mill, sheet, full, reason)
    }

    return Hint { reason, moves }
  }

  none
}

// The reasons that concern one square, one remark or one machine.
fn plain_reasons(mill: Mill, sheet: Sheet) -> List<Reason> {
  var found = List<Reason>()
  for worker in mill.workers() {
    for shift in shifts {
      if sheet.at(worker, shift) is :duty { found.push(:on_duty(Square { worker, shift })) }
    }
  }

  for index, remark in mill.remarks {
    for shift in shifts {
      if sheet.at(remark.giver, shift) is :runs(_)
          and sheet.at(remark.taker, week.after(shift)) is :runs(_) {
        continue
      }

      found.push(:handover(index, shift))
    }
  }

  for shift in shifts {
    for machine in cards.idle_machines(mill, sheet, shift) { found.push(:group(shift, [machine])) }
  }

  found
}

// A machine that has more workers than a group has machines can't be in it, so few groups are left.
fn group_reasons(mill: Mill, sheet: Sheet) -> List<Reason> {
  var found = List<Reason>()
  for size in 2..=mill.machines.size {
    for shift in shifts {
      idle = cards.idle_machines(mill, sheet, shift)
      if idle.size < size { continue }
      scarce =
        idle.filter(machine => shortage.workers_for(mill, sheet, shift, [machine]).size <= size)
      for machines in shortage.groups {
        if machines.size == size and machines.all(machine => scarce.has(machine)) {
          found.push(:group(shift, machines))
        }
      }
    }
  }

  found
}

fn workload_reasons(mill: Mill) -> List<Reason> {
  mill.workers().map(worker => Reason.needs_shifts(worker))
    + mill.workers().map(worker => Reason.needs_room(worker))
}

pub fn Hint.apply(self, edit sheet: Sheet) {
  claim is_made(old sheet, @moves, sheet)
  claim every full: Sheet {
    if (old sheet).allows(full) and @moves.all(move => agrees(full, move)) { sheet.allows(full) }
  }

  progress.make(edit sheet, @moves)
}

// The hints that were followed, in order, and the sheet that they led to.
pub data Trail { steps: List<Hint>, end: Sheet }

// Each of the steps follows from `start`, and each mark that `end` adds to it comes from a step.
pub spec fn leads(mill: Mill, start: Sheet, steps: [Hint], end: Sheet) -> Bool {
  (every hint in steps {
    is_forced(mill, start, hint.moves)
      and every move in hint.moves { move.square.worker < mill.cards.size }
  })
    and every square: Square {
      end.holds(square) == start.holds(square) or gives(steps, square, end.holds(square))
    }
}

pub spec fn gives(steps: [Hint], square: Square, mark: Mark) -> Bool {
  any hint in steps {
    any move in hint.moves { move.square == square and move.mark == mark }
  }
}

// Follows hints until there are no more.
pub fn follow(mill: Mill, start: Sheet, kinds: [Kind] = usual_order) -> Trail {
  // No way of finishing the sheet is lost on the way.
  claim every full: Sheet {
    if completes(mill, start, full) { completes(mill, result.end, full) }
  }

  claim leads(mill, start, result.steps, result.end)
  claim every hint in result.steps { kinds.has(hint.reason.kind()) }
  claim next(mill, result.end, kinds) is none
  claim terminates

  var sheet = start, steps = List<Hint>()
  loop {
    decreases doubt(sheet)

    hint = next(mill, sheet, kinds) else break
    spec before = sheet
    hint.apply(edit sheet)
    proof progress.news_lessens_doubt(before, hint.moves, sheet)
    steps.push(hint)
  }

  Trail { steps, end: sheet }
}
