import ../puzzles/chapters { chapters }
import ./samples { ada, bram, sheet_of, two_machine_mill, two_machine_roster }

test "a roster with a day missing is a puzzle, and its solution is the roster" {
  var ink = two_machine_roster()
  for worker in two_machine_mill().workers() {
    for shift in [12, 13] { ink.set(worker, shift, :blank) }
  }

  puzzle = Puzzle.of(two_machine_mill(), ink) else panic("it has one solution")
  expect puzzle.solution.row_text(ada) == "L-L-L--L-L--L."
  expect puzzle.solution.row_text(bram) == "-L-L-L--L-L-.L"
}

test "a sheet with many solutions isn't a puzzle, and nor is one with none" {
  expect Puzzle.of(two_machine_mill(), Sheet {}) is none
  expect Puzzle.of(two_machine_mill(), sheet_of(["LL .. .. .. .. .. .."])) is none
}

test "an on-duty note in the ink isn't a puzzle, since the player couldn't stamp its machine" {
  var ink = two_machine_roster()
  ink.set(ada, 0, :blank)
  expect Puzzle.of(two_machine_mill(), ink) is not none
  ink.set(ada, 0, :duty)
  expect Puzzle.of(two_machine_mill(), ink) is none
}

test "marks in rows past the end of the crew aren't part of the sheet" {
  puzzle = Puzzle.of(two_machine_mill(), two_machine_roster()) else panic("it's solved already")
  var marks = Sheet {}
  marks.set(6, 0, :runs(:loom))
  expect puzzle.with_marks(marks) == puzzle.ink
}

test "a puzzle can be given its own grade, but not a lower or a higher one" {
  (index, own) = each((3, Grade.apprentice), (7, Grade.journeyman), (6, Grade.foreman))
  draft = chapters[index].draft()
  expect Grade.all.filter(grade => Puzzle.of(draft.mill, draft.ink, grade) is not none) == [own]
}
