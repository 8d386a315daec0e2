import random
import ../puzzles/chapters { chapters }
import ../puzzles/players { careless_marks, puzzle_of }
import ../rules/advice { advise }
import ../rules/progress
import ../rules/troubles
import ../rules/mill { Card, Remark, Saying }
import ../rules/reasons { Reason }
import ../rules/samples { ada, bram, sheet_of, two_machine_mill }
import ./warnings

fn said(mill: Mill, rows: List<Text>, reason: Reason) -> Text {
  sheet = sheet_of(rows)
  explain(mill, sheet, :step(Hint { reason, moves: reasons.moves(mill, sheet, reason) }))
}

test "a group's hint names its machines, its workers, and any machine that's settled" {
  skills: List<List<Machine>> = [[:loom, :spinner], [:loom, :spinner, :vat], [:vat]]
  cards = skills.map(known => Card { skills: known, shifts: 4, min_break: 1 })
  mill = Mill { machines: [:loom, :spinner, :vat], cards }
  expect said(mill, [], :group(1, [:loom, :spinner]))
    == "On Monday night, only Ada and Bram could cover the loom and the spinner, so both are needed."
  expect said(mill, [], :group(1, mill.machines))
    == "On Monday night, only Ada, Bram and Cleo could cover the loom, the spinner and the dye vat, so all are needed. For Cleo, it can only be the dye vat."
}

fn handover_said(says: Saying, rows: List<Text>) -> Text {
  said(two_machine_mill([Remark { giver: ada, taker: bram, says }]), rows, :handover(0, 13))
}

test "a handover's hint says who comes first, across the end of the week too" {
  expect handover_said(:always_to(:loom), [".. .. .. .. .. .. .L"])
    == "Ada runs the loom on Sunday night, so by Ada’s remark (1), Bram has it next."
  expect handover_said(:always_from(:loom), [".. .. .. .. .. .. ..", "L. .. .. .. .. .. .."])
    == "Bram runs the loom on Monday’s day shift, so by Bram’s remark (1), Ada has it just before."
  expect handover_said(:ending(13), []).starts_with(
    "By Ada’s remark (1), Ada works Sunday night and Bram works Monday’s day shift, on the same machine."
  )
}

test "a workload's hint says what's owed, and which squares follow" {
  expect said(two_machine_mill(), ["-L -L -L -L -. .. --"], :needs_room(ada))
    == "Ada still owes 2 shifts, and can only take a machine in the dotted squares. There’s only room for that by resting on Saturday’s day shift."
  expect said(two_machine_mill(), ["-L -L -L -L -. .. --"], :needs_shifts(ada))
    .ends_with("Every way of fitting that in uses Friday night and Saturday night.")
}

test "a handover with one place left is named by the shift that it ends" {
  expect handover_said(:sometime(:loom), [".- .- .- .- .- .- ..", ".- .- .- .- .- .- .-"])
    == "There’s just one place left for Ada’s remark (1), at the end of Sunday night."
}

// The proofs stop before the words, and say nothing of a call that panics.
test "a careless player has a sentence for every warning and hint, all the way to the solution" (
  seed: u32,
) {
  set_time_limit(120s)
  puzzle = puzzle_of(chapters[seed % chapters.size].draft())
  var rng = random.new(seed)
  var marks = careless_marks(edit rng, puzzle)
  while advise(puzzle, marks) is some(advice) {
    sheet = puzzle.with_marks(marks)
    expect explain(puzzle.mill, sheet, advice).ends_with(".")
    for trouble in troubles.find(puzzle.mill, sheet) {
      expect advice is :rub_out(_) and warnings.describe(puzzle.mill, sheet, trouble).ends_with(".")
    }

    progress.make(edit marks, advice.moves())
  }

  for worker in puzzle.mill.workers() {
    expect puzzle.with_marks(marks).row_text(worker).replace("-", ".")
      == puzzle.solution.row_text(worker).replace("-", ".")
  }
}
