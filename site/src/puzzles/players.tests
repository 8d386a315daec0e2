// Stands in for a player, who is partway through a puzzle or follows its hints to the end.
import random { Rng }
import ../rules/advice { advise }
import ../rules/puzzle { Puzzle }
import ../rules/reasons { Kind }
import ../rules/roster
import ../rules/sheet { Mark, Sheet, Square }
import ../rules/week { shift_count }
import ./draft { Draft }

pub fn puzzle_of(draft: Draft) -> Puzzle {
  Puzzle.of(draft.mill, draft.ink, draft.grade) else panic("the draft was refused")
}

fn any_square(edit rng: Rng, puzzle: Puzzle) -> Square {
  Square { worker: rng.below(puzzle.mill.cards.size), shift: rng.below(shift_count) }
}

pub fn right_marks(edit rng: Rng, puzzle: Puzzle) -> Sheet {
  var marks = Sheet {}
  for _ in 0..rng.below(60) {
    square = any_square(edit rng, puzzle)
    answer = puzzle.solution.holds(square)
    marks.put(
      square,
      if not answer.is_work() { :rest } else if rng.chance(0.5) { :duty } else { answer },
    )
  }

  marks
}

// A few of these are stamped at random, and so are likely to be wrong.
pub fn careless_marks(edit rng: Rng, puzzle: Puzzle) -> Sheet {
  stamps = puzzle.mill.machines.map(machine => Mark.runs(machine)) + [Mark.rest, :duty]
  var marks = right_marks(edit rng, puzzle)
  for _ in 0..rng.below(6) {
    marks.put(any_square(edit rng, puzzle), stamps[rng.below(stamps.size)])
  }

  marks
}

// The kinds of step with which hints finish the puzzle from these marks, easiest first. Each
// hint's reason has to lead to its marks.
pub fn kinds_advised(puzzle: Puzzle, take marks: Sheet) -> List<Kind> {
  var kinds = List<Kind>()
  while advise(puzzle, marks) is some(:step(hint)) {
    expect hint.is_explained(puzzle.mill, puzzle.with_marks(marks))
    kinds.push(hint.reason.kind())
    hint.apply(edit marks)
  }

  expect roster.is_finished(puzzle.mill, puzzle.with_marks(marks))
  Kind.all.filter(kind => kinds.has(kind))
}
