// What to tell a player who asks for help.
import ./cards { completes }
import ./hints { Hint }
import ./mill { Worker }
import ./puzzle { Puzzle }
import ./reasons { Move }
import ./sheet { Sheet, Square }
import ./week { shifts }

pub type Advice = rub_out(List<Square>) | step(Hint)

// Reasoning from a wrong mark would only lead further astray, so any of those are pointed out
// first.
pub fn advise(puzzle: Puzzle, sheet: Sheet) -> Advice? {
  wrong = puzzle.mill.workers().flat_map(worker => mistakes(puzzle, sheet, worker))
  if wrong.is_empty() { :step(try hints.next(puzzle.mill, sheet)) } else { :rub_out(wrong) }
}

fn mistakes(puzzle: Puzzle, sheet: Sheet, worker: Worker) -> List<Square> {
  require worker < puzzle.mill.cards.size

  // No mark is called wrong if any solution has it.
  claim every square in result {
    every full: Sheet {
      if completes(puzzle.mill, puzzle.ink, full) {
        not sheet.holds(square).allows(full.holds(square))
      }
    }
  }

  shifts
    .map(shift => Square { worker, shift })
    .filter(square => not sheet.holds(square).allows(puzzle.solution.holds(square)))
}

// The changes that taking the advice would make.
pub fn Advice.moves(self) -> List<Move> {
  match self {
    :rub_out(squares) => squares.map(square => Move { square, mark: :blank })
    :step(hint) => hint.moves
  }
}
