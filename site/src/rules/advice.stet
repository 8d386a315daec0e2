// What to tell a player who asks for help.
import ./cards { completes }
import ./hints { Hint }
import ./mill { Worker }
import ./puzzle { Puzzle }
import ./reasons { Move }
import ./sheet { Sheet, Square }
import ./soundness { agrees }
import ./week { Shift, shifts }

pub type Advice = rub_out(List<Square>) | step(Hint)

// A mark that the puzzle's one solution doesn't have.
spec fn is_wrong(puzzle: Puzzle, sheet: Sheet, square: Square) -> Bool {
  not sheet.holds(square).allows(puzzle.solution.holds(square))
}

// Reasoning from a wrong mark would only lead further astray, so any of those are pointed out
// first.
pub fn advise(puzzle: Puzzle, marks: Sheet) -> Advice? {
  spec seen = puzzle.with_marks(marks)
  claim if result is some(:rub_out(squares)) {
    not squares.is_empty()
      and every square: Square { squares.has(square) == is_wrong(puzzle, seen, square) }
  }

  // A step is only offered on a sheet with no wrong mark. It's forced, and the solution has it.
  claim if result is some(:step(hint)) {
    seen.allows(puzzle.solution)
      and hints.is_useful(puzzle.mill, seen, hint.moves)
      and every move in hint.moves { agrees(puzzle.solution, move) }
  }

  sheet = puzzle.with_marks(marks)
  wrong = all_mistakes(puzzle, sheet)
  prove every square: Square {
    if is_wrong(puzzle, sheet, square) { is_writable(puzzle, square) }
  } by {
    ink_is_never_wrong(puzzle, marks, square)
  }

  proof nothing_is_wrong(puzzle, sheet)
  if wrong.is_empty() { :step(try hints.next(puzzle.mill, sheet)) } else { :rub_out(wrong) }
}

// The square is one of the crew's, and has no ink in it.
spec fn is_writable(puzzle: Puzzle, square: Square) -> Bool {
  square.worker < puzzle.mill.cards.size and puzzle.ink.holds(square) is :blank
}

proof fn ink_is_never_wrong(puzzle: Puzzle, marks: Sheet, square: Square) {
  claim if is_wrong(puzzle, puzzle.with_marks(marks), square) { is_writable(puzzle, square) }

  prove puzzle.ink.at(square.worker, square.shift)
    .allows(puzzle.solution.at(square.worker, square.shift))
}

proof fn nothing_is_wrong(puzzle: Puzzle, sheet: Sheet) {
  claim if every square: Square { not is_wrong(puzzle, sheet, square) } {
    sheet.allows(puzzle.solution)
  }

  prove every worker: Worker {
    every shift: Shift {
      is_wrong(puzzle, sheet, Square { worker, shift })
        or sheet.at(worker, shift).allows(puzzle.solution.at(worker, shift))
    }
  }
}

fn all_mistakes(puzzle: Puzzle, sheet: Sheet) -> List<Square> {
  claim every square: Square {
    result.has(square)
      == (square.worker < puzzle.mill.cards.size and is_wrong(puzzle, sheet, square))
  }

  puzzle.mill.workers().flat_map(worker => mistakes(puzzle, sheet, worker))
}

fn mistakes(puzzle: Puzzle, sheet: Sheet, worker: Worker) -> List<Square> {
  require worker < puzzle.mill.cards.size
  claim every square: Square {
    result.has(square) == (square.worker == worker and is_wrong(puzzle, sheet, square))
  }

  // No mark is called wrong if any solution has it.
  claim every square in result {
    every full: Sheet {
      if completes(puzzle.mill, puzzle.ink, full) {
        not sheet.holds(square).allows(full.holds(square))
      }
    }
  }

  shifts
    .map(shift => Square { worker, shift })
    .filter(square => not sheet.holds(square).allows(puzzle.solution.holds(square)))
}

// The changes that taking the advice would make.
pub fn Advice.moves(self) -> List<Move> {
  claim match self {
    :rub_out(squares) => result.size == squares.size
      and every i, move in result { move.square == squares[i] and move.mark is :blank }
    :step(hint) => result == hint.moves
  }

  match self {
    :rub_out(squares) => squares.map(square => Move { square, mark: :blank })
    :step(hint) => hint.moves
  }
}
