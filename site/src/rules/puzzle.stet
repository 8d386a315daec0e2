// A puzzle is a mill, and what can still be read of its roster.
import ./cards { completes }
import ./grades { Grade }
import ./hints { Hint }
import ./mill { Machine, Mill, Worker, max_workers }
import ./roster
import ./sheet { Mark, Sheet, Square }
import ./week { Shift, shift_count }

pub type Puzzle {
  pub readonly mill: Mill,
  pub readonly ink: Sheet,
  pub readonly solution: Sheet,
  pub readonly steps: List<Hint>,
  pub readonly grade: Grade?,
}
  // There's a roster that keeps all of the ink, and any other has everyone on the same machines.
  claim completes(@mill, @ink, @solution)
  claim every full: Sheet {
    if completes(@mill, @ink, full) { is_same_roster(@mill, full, @solution) }
  }
  // These hints lead from the ink to that roster.
  claim hints.leads(@mill, @ink, @steps, @solution)
  // If it has a grade, that's just the one that the rule gives, and none of those hints is above
  // it.
  claim if @grade is some(grade) {
    grades.of(@mill, @ink) == grade
      and every step in @steps { not grades.is_above(step.reason.kind(), grade) }
  }
  // Ink can't be stamped over, so an on-duty note in it could never be given its machine.
  claim every square: Square { @ink.holds(square) is not :duty }

pub spec fn is_same_roster(mill: Mill, one: Sheet, other: Sheet) -> Bool {
  every worker in mill.workers() {
    every shift: Shift {
      if one.works(worker, shift) or other.works(worker, shift) {
        one.at(worker, shift) == other.at(worker, shift)
      }
    }
  }
}

// Returns none unless hints alone lead from the ink to a finished roster that a player could stamp,
// and any grade that it's given is the true one.
pub fn Puzzle.of(mill: Mill, ink: Sheet, grade: Grade? = none) -> Puzzle? {
  claim if result is some(puzzle) {
    puzzle.mill == mill and puzzle.ink == ink and puzzle.grade == grade
  }

  if ink.rows.any(row => row.has(:duty)) { return none }
  if grade is not none and grades.of(mill, ink) != grade { return none }
  trail = hints.follow(mill, ink, grades.hint_order(grade))
  solution = trail.end
  if not roster.is_finished(mill, solution) or not ink.is_kept_by(solution) { return none }

  // Hints lose no solution, so any other one keeps every mark of this one.
  prove every full: Sheet {
    if completes(mill, ink, full) { is_same_roster(mill, full, solution) }
  } by {
    nothing_can_be_added(mill, solution, full)
  }

  Puzzle { mill, ink, solution, steps: trail.steps, grade }
}

// The sheet that the player sees, which is the ink with their own marks in its blanks. Saved data
// may have more rows than the mill has workers, and those are left out.
pub fn Puzzle.with_marks(self, marks: Sheet) -> Sheet {
  claim every worker: Worker {
    every shift: Shift {
      if @ink.at(worker, shift) is :blank {
        result.at(worker, shift)
          == if worker < @mill.cards.size { marks.at(worker, shift) } else { :blank }
      }
    }
  }

  // Whatever has been stamped or saved, no ink is ever covered.
  claim every worker: Worker {
    every shift: Shift {
      @ink.at(worker, shift) is :blank or result.at(worker, shift) == @ink.at(worker, shift)
    }
  }

  var sheet = copy @ink
  for worker in 0..@mill.cards.size {
    var row = [Mark.blank; shift_count]
    for shift in 0..shift_count { row[shift] = top_mark(@ink, marks, worker, shift) }
    sheet.rows[worker] = row
  }

  sheet
}

fn top_mark(ink: Sheet, marks: Sheet, worker: Worker, shift: Shift) -> Mark {
  if ink.at(worker, shift) is :blank { marks.at(worker, shift) } else { ink.at(worker, shift) }
}

// Everyone has all of their shifts in a finished roster, so none of its blanks can hide any work.
proof fn nothing_can_be_added(mill: Mill, finished: Sheet, full: Sheet) {
  require roster.keeps_rules(mill, finished), completes(mill, finished, full)
  claim is_same_roster(mill, full, finished)
}

// Only who works where matters to the rules, and not whether the rests are marked.
pub proof fn same_roster_is_finished(mill: Mill, finished: Sheet, other: Sheet) {
  require roster.keeps_rules(mill, finished), is_same_roster(mill, other, finished)
  claim roster.keeps_rules(mill, other)

  prove every remark in mill.remarks { roster.bears_out(other, remark) } by {
    prove mill.workers()[remark.giver] == remark.giver
      and mill.workers()[remark.taker] == remark.taker
  }
}
