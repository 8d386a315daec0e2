// Makes a puzzle of a given grade from a seed. The same grade and seed always give the same puzzle.
import random { Rng }
import ../rules/grades { Grade }
import ../rules/hints
import ../rules/mill { Mill }
import ../rules/progress
import ../rules/puzzle { Puzzle }
import ../rules/reasons { Kind, Move }
import ../rules/roster
import ../rules/sheet { Sheet, Square }
import ../rules/week { shift_count }
import ./draft { Draft }
import ./recipe { Recipe }

// Drawing a roster takes about a hundredth of the time that finding its ink does.
const draws_for_groups = 20

pub fn make(recipe: Recipe, grade: Grade, seed: u32) -> Draft {
  claim result.grade == grade and Puzzle.of(result.mill, result.ink, grade) is not none
  claim 2 * result.mill.workers().sum(worker => result.ink.shifts_worked(worker))
    <= result.mill.machines.size * shift_count

  // Each grade has seeds of its own, or an easy roster could give away a harder one's solution.
  var rng = random.new(((Int(grade) + 1) << 32) + seed)
  loop {
    (mill, ink) = attempt(edit rng, recipe, grade)
    inked = mill.workers().sum(worker => ink.shifts_worked(worker))
    if inked <= mill.machines.size * shift_count / 2 and Puzzle.of(mill, ink, grade) is not none {
      return Draft { mill, ink, grade }
    }
  }
}

// The puzzle may well turn out easier than the grade.
fn attempt(edit rng: Rng, recipe: Recipe, grade: Grade) -> (Mill, Sheet) {
  (mill, full, worked) = if grade is :foreman {
    draw_for_groups(edit rng, recipe)
  } else {
    recipe.draw_roster(edit rng)
  }

  answers = worked.map(square => Move { square, mark: full.holds(square) })
  (mill, with_moves(Sheet {}, least_ink(mill, Sheet {}, answers, grades.hint_order(grade))))
}

// A group leaves open who takes which machine, so it's most use where a remark settles that. This
// picks a roster with many such squares and puts them last, so that they're seldom given away. One
// attempt in ten then needs a group, where by chance it's one in thirty.
fn draw_for_groups(edit rng: Rng, recipe: Recipe) -> (Mill, Sheet, List<Square>) {
  draws = List.filled_by(draws_for_groups, _ => recipe.draw_roster(edit rng))
  (mill, full, worked) = draws.max_by(
    ((crew, sheet, squares)) => squares.count(square => is_settled_by_remark(crew, sheet, square))
  ) else panic("there are some draws")

  (mill, full, worked.sorted_by(square => is_settled_by_remark(mill, full, square)))
}

// Whether the worker could trade machines with someone on this shift, but for a remark.
fn is_settled_by_remark(mill: Mill, full: Sheet, square: Square) -> Bool {
  :runs(mine) = full.holds(square) else return false
  mill.workers().any(other => {
    :runs(theirs) = full.at(other, square.shift) else return false
    can_trade = mine != theirs
      and mill.cards[square.worker].skills.has(theirs)
      and mill.cards[other].skills.has(mine)
    if not can_trade { return false }

    var traded = copy full
    traded.put(square, :runs(theirs))
    traded.set(other, square.shift, :runs(mine))
    not mill.remarks.all(remark => roster.is_true(traded, remark))
  })
}

// Which of the answers to give away, so that these kinds of step finish the sheet. The first that
// they can't reach is given, unless those that are given after it turn out to be enough.
fn least_ink(mill: Mill, sheet: Sheet, answers: [Move], kinds: [Kind]) -> List<Move> {
  known = hints.follow(mill, sheet, kinds).end
  first = answers.first_where(answer => progress.is_news(known, answer)) else return []
  later = least_ink(mill, with_moves(known, [first]), answers, kinds)
  is_enough = roster.is_finished(mill, hints.follow(mill, with_moves(known, later), kinds).end)
  if is_enough { later } else { later + [first] }
}

fn with_moves(take sheet: Sheet, moves: [Move]) -> Sheet {
  progress.make(edit sheet, moves)
  sheet
}
