// What to tell a player who asks for help.
import ./cards { completes }
import ./grades
import ./hints { Hint }
import ./mill { Worker }
import ./progress { doubt, is_made, is_news }
import ./puzzle { Puzzle, same_roster_is_finished }
import ./reasons { Move, Reason }
import ./roster
import ./sheet { Sheet, Square }
import ./soundness { agrees }
import ./week { Shift, shifts }

pub type Advice = rub_out(List<Square>) | step(Hint)

// A mark that the puzzle's one solution doesn't have.
spec fn is_wrong(puzzle: Puzzle, sheet: Sheet, square: Square) -> Bool {
  not sheet.holds(square).allows(puzzle.solution.holds(square))
}

// Reasoning from a wrong mark would only lead further astray, so any of those are pointed out
// first.
pub fn advise(puzzle: Puzzle, marks: Sheet) -> Advice? {
  spec seen = puzzle.with_marks(marks)
  spec usual = hints.next(puzzle.mill, seen, grades.hint_order(puzzle.grade))

  // There's advice for every sheet that isn't finished.
  claim (result is none) == roster.keeps_rules(puzzle.mill, seen)

  // What's to be rubbed out is every wrong mark, and nothing else.
  claim if result is some(:rub_out(squares)) {
    not squares.is_empty()
      and every square: Square { squares.has(square) == is_wrong(puzzle, seen, square) }
  }

  // A step is only offered on a sheet with no wrong mark. It's forced, and the solution has it.
  claim if result is some(:step(hint)) {
    seen.allows(puzzle.solution)
      and hints.is_useful(puzzle.mill, seen, hint.moves)
      and hints.is_forced(puzzle.mill, seen, hint.moves)
      and every move in hint.moves { agrees(puzzle.solution, move) }
  }

  // Its reason leads to its marks. For a step that's taken from the puzzle's own, that's only
  // tested.
  claim if result is some(:step(hint)) and usual is not none {
    usual == hint and hint.is_explained(puzzle.mill, seen)
  }

  // Whatever the player has marked, no step is above the roster's grade.
  claim if result is some(:step(hint)) and puzzle.grade is some(grade) {
    not grades.is_above(hint.reason.kind(), grade)
  }

  sheet = puzzle.with_marks(marks)
  if roster.is_finished(puzzle.mill, sheet) { return none }
  wrong = all_mistakes(puzzle, sheet)

  proof nothing_is_wrong(puzzle, sheet)
  if not wrong.is_empty() { return :rub_out(wrong) }
  if hints.next(puzzle.mill, sheet, grades.hint_order(puzzle.grade)) is some(hint) {
    return :step(hint)
  }

  missed = missed_step(puzzle, sheet)
  if missed is none {
    proof nothing_missed_is_finished(puzzle, sheet)
  }

  :step(try missed)
}

// Once in a long while, a right mark hides a step that later ones rely on, since a remark makes
// more of a marked rest than of a square that another remark rules out. The steps from the ink
// still have it.
fn missed_step(puzzle: Puzzle, sheet: Sheet) -> Hint? {
  claim if result is some(hint) {
    hints.is_useful(puzzle.mill, sheet, hint.moves)
      and hints.is_forced(puzzle.mill, puzzle.ink, hint.moves)
      and any step in puzzle.steps { step.reason.kind() == hint.reason.kind() }
  } else {
    has_every_step(puzzle, sheet)
  }

  for step in puzzle.steps {
    moves = step.moves.filter(move => is_news(sheet, move))
    if moves.is_empty() { continue }

    // A rest is only hidden once its square has been ruled out, so that's now the reason for it.
    reason = if step.reason is :needs_room(worker) {
      Reason.forced_rest(worker)
    } else {
      step.reason
    }

    return Hint { reason, moves }
  }

  none
}

spec fn has_every_step(puzzle: Puzzle, sheet: Sheet) -> Bool {
  every step in puzzle.steps {
    every move in step.moves { not is_news(sheet, move) }
  }
}

spec fn shows_ink(puzzle: Puzzle, sheet: Sheet) -> Bool {
  every worker: Worker {
    every shift: Shift {
      puzzle.ink.at(worker, shift) is :blank
        or sheet.at(worker, shift) == puzzle.ink.at(worker, shift)
    }
  }
}

proof fn nothing_missed_is_finished(puzzle: Puzzle, sheet: Sheet) {
  require has_every_step(puzzle, sheet), shows_ink(puzzle, sheet), sheet.allows(puzzle.solution)
  claim roster.keeps_rules(puzzle.mill, sheet)

  prove every worker in puzzle.mill.workers() {
    every shift: Shift {
      if sheet.works(worker, shift) or puzzle.solution.works(worker, shift) {
        sheet.at(worker, shift) == puzzle.solution.at(worker, shift)
      }
    }
  } by {
    square = Square { worker, shift }
    prove puzzle.solution.holds(square) == puzzle.ink.holds(square)
      or hints.gives(puzzle.steps, square, puzzle.solution.holds(square))
  }

  same_roster_is_finished(puzzle.mill, puzzle.solution, sheet)
}

// The square is one of the crew's, and has no ink in it.
spec fn is_writable(puzzle: Puzzle, square: Square) -> Bool {
  square.worker < puzzle.mill.cards.size and puzzle.ink.holds(square) is :blank
}

proof fn ink_is_never_wrong(puzzle: Puzzle, marks: Sheet, square: Square) {
  claim if is_wrong(puzzle, puzzle.with_marks(marks), square) { is_writable(puzzle, square) }
}

proof fn nothing_is_wrong(puzzle: Puzzle, sheet: Sheet) {
  claim if every square: Square { not is_wrong(puzzle, sheet, square) } {
    sheet.allows(puzzle.solution)
  }

  prove every worker: Worker {
    every shift: Shift {
      is_wrong(puzzle, sheet, Square { worker, shift })
        or sheet.at(worker, shift).allows(puzzle.solution.at(worker, shift))
    }
  }
}

fn all_mistakes(puzzle: Puzzle, sheet: Sheet) -> List<Square> {
  claim every square: Square {
    result.has(square)
      == (square.worker < puzzle.mill.cards.size and is_wrong(puzzle, sheet, square))
  }

  puzzle.mill.workers().flat_map(worker => mistakes(puzzle, sheet, worker))
}

fn mistakes(puzzle: Puzzle, sheet: Sheet, worker: Worker) -> List<Square> {
  require worker < puzzle.mill.cards.size
  claim every square: Square {
    result.has(square) == (square.worker == worker and is_wrong(puzzle, sheet, square))
  }

  // No mark is called wrong if any solution has it.
  claim every square in result {
    every full: Sheet {
      if completes(puzzle.mill, puzzle.ink, full) {
        not sheet.holds(square).allows(full.holds(square))
      }
    }
  }

  shifts
    .map(shift => Square { worker, shift })
    .filter(square => not sheet.holds(square).allows(puzzle.solution.holds(square)))
}

// The changes that taking the advice would make.
pub fn Advice.moves(self) -> List<Move> {
  claim match self {
    :rub_out(squares) => result.size == squares.size
      and every i, move in result { move.square == squares[i] and move.mark is :blank }
    :step(hint) => result == hint.moves
  }

  match self {
    :rub_out(squares) => squares.map(square => Move { square, mark: :blank })
    :step(hint) => hint.moves
  }
}

// Once advice is taken, no mark is wrong, and each step leaves less to settle. So a player who
// keeps asking gets to a finished roster, which is the only place where advice runs out.
pub proof fn taking_it_helps(puzzle: Puzzle, marks: Sheet, advice: Advice, after: Sheet) {
  require advise(puzzle, marks) == some(advice), is_made(marks, advice.moves(), after)
  claim puzzle.with_marks(after).allows(puzzle.solution)
  claim if advice is :step(_) {
    doubt(puzzle.with_marks(after)) < doubt(puzzle.with_marks(marks))
  }

  (seen, next) = (puzzle.with_marks(marks), puzzle.with_marks(after))
  prove every move in advice.moves() { is_writable(puzzle, move.square) } by {
    ink_is_never_wrong(puzzle, marks, move.square)
  }

  prove every square: Square {
    if is_wrong(puzzle, seen, square) {
      any move in advice.moves() { move.square == square }
    }
  }

  nothing_is_wrong(puzzle, next)
  if advice is :step(hint) { progress.news_lessens_doubt(seen, hint.moves, next) }
}
