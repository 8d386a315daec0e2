import random
import ../puzzles/chapters { chapters }
import ../puzzles/players { kinds_advised, puzzle_of, right_marks }
import ../words/explanations { explain }
import ./grades { Grade }
import ./mill { Card, Mill, Remark }
import ./samples { sheet_of }
import ./sheet { Mark }

// From the ink, the first hint is that Bram rests on Thursday's day shift. So Dov can't take the
// dye vat from him that night, which leaves just one place for Dov to hand it to Hal.
fn fragile_puzzle(grade: Grade? = none) -> Puzzle {
  mill = Mill {
    machines: [:loom, :spinner, :vat],
    cards: [
      Card { skills: [:loom, :spinner], shifts: 5, min_break: 1 },
      Card { skills: [:spinner, :vat], shifts: 4, min_break: 2 },
      Card { skills: [:loom], shifts: 4, min_break: 2 },
      Card { skills: [:spinner, :vat], shifts: 6, min_break: 1 },
      Card { skills: [:loom, :spinner, :vat], shifts: 6, min_break: 1 },
      Card { skills: [:spinner, :vat], shifts: 6, min_break: 1 },
      Card { skills: [:loom, :spinner], shifts: 5, min_break: 1 },
      Card { skills: [:loom, :vat], shifts: 6, min_break: 1 },
    ],
    remarks: [
      Remark { giver: 3, taker: 7, says: :sometime(:vat) },
      Remark { giver: 7, taker: 1, says: :always_from(:vat) },
      Remark { giver: 1, taker: 3, says: :always_from(:vat) },
    ],
  }

  ink = sheet_of([
    "L. .. L. .L .S .. ..",
    ".. .. .. .. .. .V ..",
    ".. L. .L .. L. .. .L",
    ".S .S .S .. .. .. V.",
    ".V .L .. L. .L .L .V",
    ".. .V .. .. .. .. ..",
    ".L .. .. .. .. L. ..",
    "V. V. V. .. .. V. L.",
  ])

  Puzzle.of(mill, ink, grade) else panic("it has one solution")
}

// With Gwen on the spinner, a remark keeps Bram off the only machine that's left on that shift. No
// hint then has him rest there, and the rest of the reasoning depends on that mark.
test "there's still a hint when a right mark has hidden the next step" {
  puzzle = fragile_puzzle()
  var marks = Sheet {}
  marks.set(6, 6, :runs(:spinner))
  expect hints.next(puzzle.mill, puzzle.with_marks(marks)) is none

  advice = advise(puzzle, marks) else panic("the roster isn't finished")
  expect advice.moves() == [Move { square: Square { worker: 1, shift: 6 }, mark: :rest }]
  expect explain(puzzle.mill, puzzle.with_marks(marks), advice)
    == "Bram isn’t available for any machine on Thursday’s day shift, and so has to rest."
}

test "each hint's reason leads to its marks, whichever right marks come with the one that hides a step" {
  set_time_limit(120s)
  puzzle = fragile_puzzle()
  var rng = random.new(0), hidden = 0
  for _ in 0..500 {
    var marks = right_marks(edit rng, puzzle)
    marks.set(6, 6, :runs(:spinner))
    while advise(puzzle, marks) is some(:step(hint)) {
      sheet = puzzle.with_marks(marks)
      expect hint.is_explained(puzzle.mill, sheet)
      if hints.next(puzzle.mill, sheet) is none { hidden += 1 }
      hint.apply(edit marks)
    }
  }

  expect hidden >= 10
}

test "a roster's hints only skip its groups once it has a grade that's below them" {
  draft = chapters[7].draft()
  plain = puzzle_of(draft)
  graded = Puzzle.of(draft.mill, draft.ink, :journeyman) else panic("that's its grade")
  expect kinds_advised(plain, Sheet {}) == [:plain, :workload, :group]
  expect kinds_advised(graded, Sheet {}) == [:plain, :workload]
}

test "a hint that falls back on the steps from the ink stays within the grade" {
  puzzle = fragile_puzzle(:journeyman)
  var marks = Sheet {}
  marks.set(6, 6, :runs(:spinner))
  expect advise(puzzle, marks) is some(:step(hint)) and hint.reason is :forced_rest(1)
  expect kinds_advised(puzzle, marks) == [:plain, :workload]
}
