// Makes a puzzle of a given grade from a seed. The same grade and seed always give the same puzzle.
import random { Rng }
import ../rules/grades { Grade }
import ../rules/hints
import ../rules/mill { Mill }
import ../rules/progress
import ../rules/puzzle { Puzzle }
import ../rules/reasons { Kind, Move }
import ../rules/roster
import ../rules/sheet { Sheet }
import ../rules/week { shift_count }
import ./generate { Draft, Recipe }

// Only the recipe's machines, breaks and number of remarks are used.
pub fn make(recipe: Recipe, grade: Grade, seed: u32) -> Draft {
  claim result.grade == grade and Puzzle.of(result.mill, result.ink, grade) is not none
  claim 2 * result.mill.workers().sum(worker => result.ink.shifts_worked(worker))
    <= result.mill.machines.size * shift_count

  // Each grade has seeds of its own, or an easy roster could give away a harder one's solution.
  var rng = random.new(((Int(grade) + 1) << 32) + seed)
  loop {
    (mill, ink) = attempt(edit rng, recipe, grade)
    inked = mill.workers().sum(worker => ink.shifts_worked(worker))
    if inked <= mill.machines.size * shift_count / 2 and Puzzle.of(mill, ink, grade) is not none {
      return Draft { mill, ink, grade }
    }
  }
}

// The puzzle may well turn out easier than the grade.
fn attempt(edit rng: Rng, recipe: Recipe, grade: Grade) -> (Mill, Sheet) {
  var (mill, full, worked) = generate.draw_roster(edit rng, recipe)

  // Groups are made of people who know several machines. With their squares the last to be given
  // away, about a third more attempts need a group, though that's still only one in twenty-five.
  if grade is :foreman {
    worked.sort_by(square => mill.cards[square.worker].skills.size)
  }

  answers = worked.map(square => Move { square, mark: full.holds(square) })
  (mill, with_moves(Sheet {}, least_ink(mill, Sheet {}, answers, grades.hint_order(grade))))
}

// Which of the answers to give away, so that these kinds of step finish the sheet. The first that
// they can't reach is given, unless those that are given after it turn out to be enough.
fn least_ink(mill: Mill, sheet: Sheet, answers: [Move], kinds: [Kind]) -> List<Move> {
  known = hints.follow(mill, sheet, kinds).end
  first = answers.first_where(answer => progress.is_news(known, answer)) else return []
  later = least_ink(mill, with_moves(known, [first]), answers, kinds)
  is_enough = roster.is_finished(mill, hints.follow(mill, with_moves(known, later), kinds).end)
  if is_enough { later } else { later + [first] }
}

fn with_moves(take sheet: Sheet, moves: [Move]) -> Sheet {
  progress.make(edit sheet, moves)
  sheet
}
