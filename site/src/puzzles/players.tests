// Makes up the marks of a player who is partway through a puzzle.
import random { Rng }
import ../rules/puzzle { Puzzle }
import ../rules/sheet { Mark, Sheet, Square }
import ../rules/week { shift_count }

fn any_square(edit rng: Rng, puzzle: Puzzle) -> Square {
  Square { worker: rng.below(puzzle.mill.cards.size), shift: rng.below(shift_count) }
}

pub fn right_marks(edit rng: Rng, puzzle: Puzzle) -> Sheet {
  var marks = Sheet {}
  for _ in 0..rng.below(60) {
    square = any_square(edit rng, puzzle)
    answer = puzzle.solution.holds(square)
    marks.put(
      square,
      if not answer.is_work() { :rest } else if rng.chance(0.5) { :duty } else { answer },
    )
  }

  marks
}

// A few of these are stamped at random, and so are likely to be wrong.
pub fn careless_marks(edit rng: Rng, puzzle: Puzzle) -> Sheet {
  stamps = puzzle.mill.machines.map(machine => Mark.runs(machine)) + [Mark.rest, :duty]
  var marks = right_marks(edit rng, puzzle)
  for _ in 0..rng.below(6) {
    marks.put(any_square(edit rng, puzzle), stamps[rng.below(stamps.size)])
  }

  marks
}
