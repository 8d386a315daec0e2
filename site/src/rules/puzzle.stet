// A puzzle is a mill, and what can still be read of its roster.
import ./cards { completes }
import ./hints
import ./mill { Mill, Worker }
import ./roster
import ./sheet { Sheet }
import ./week { Shift }

pub type Puzzle { pub readonly mill: Mill, pub readonly ink: Sheet, pub readonly solution: Sheet }
  // There's a roster that keeps all of the ink, and any other has everyone on the same machines.
  claim completes(@mill, @ink, @solution)
  claim every full: Sheet {
    if completes(@mill, @ink, full) { is_same_roster(@mill, full, @solution) }
  }

spec fn is_same_roster(mill: Mill, one: Sheet, other: Sheet) -> Bool {
  every worker in mill.workers() {
    every shift: Shift {
      if one.works(worker, shift) or other.works(worker, shift) {
        one.at(worker, shift) == other.at(worker, shift)
      }
    }
  }
}

// Returns none unless hints alone lead from the ink to a finished roster.
pub fn Puzzle.of(mill: Mill, ink: Sheet) -> Puzzle? {
  claim if result is some(puzzle) { puzzle.mill == mill and puzzle.ink == ink }

  solution = hints.follow(mill, ink)
  if not roster.is_finished(mill, solution) or not ink.is_kept_by(solution) { return none }
  prove every full: Sheet {
    if completes(mill, ink, full) { is_same_roster(mill, full, solution) }
  } by {
    nothing_can_be_added(mill, solution, full)
  }

  Puzzle { mill, ink, solution }
}

// Everyone has all of their shifts in a finished roster, so none of its blanks can hide any work.
proof fn nothing_can_be_added(mill: Mill, finished: Sheet, full: Sheet) {
  require roster.keeps_rules(mill, finished), completes(mill, finished, full)
  claim is_same_roster(mill, full, finished)

  prove every worker in mill.workers() {
    every shift: Shift {
      if full.works(worker, shift) { finished.works(worker, shift) }
    }
  } by {
    if not finished.works(worker, shift) { cards.has_a_shift_left(finished, full, worker, shift) }
  }
}
