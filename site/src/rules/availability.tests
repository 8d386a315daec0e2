import ./mill { Saying }
import ./samples { ada, bram, cleo, dov, edie, finn, sheet_of, two_machine_mill }

test "each obstacle is told apart" {
  mill = two_machine_mill()
  sheet = sheet_of([
    "-. .. .. .. .. .. ..",
    ".. L. .. .. .. .. ..",
    ".. .. .. .. .. .. ..",
    ".. .. .. .. .. .. ..",
    ".. .. .. .. .. .. .S",
    ".. .. S. .. *. .. ..",
  ])

  expect obstacle(mill, sheet, ada, 5, :spinner) == :untrained
  expect obstacle(mill, sheet, ada, 0, :loom) == :resting
  expect obstacle(mill, sheet, bram, 2, :spinner) == :busy(:loom)
  expect obstacle(mill, sheet, cleo, 2, :loom) == :taken
  expect obstacle(mill, sheet, edie, 2, :spinner) == :on_break
  expect obstacle(mill, sheet, edie, 3, :spinner) is none
  expect obstacle(mill, sheet, finn, 0, :spinner) == :no_shifts_left
  expect obstacle(mill, sheet, finn, 8, :spinner) is none
  expect obstacle(mill, sheet, bram, 2, :loom) is none
}

fn said(giver: Worker, taker: Worker, says: Saying) -> Mill {
  two_machine_mill([Remark { giver, taker, says }])
}

fn open_to(mill: Mill, sheet: Sheet, worker: Worker, shift: Shift) -> List<Machine> {
  choices(mill, sheet, worker, shift, mill.machines)
}

test "someone can't take over from a person who never hands over to them" {
  sheet = sheet_of([".. .. .. .. .. .. .L"])
  expect obstacle(said(ada, bram, :not_once), sheet, bram, 0, :loom) == :remark(0)
  expect open_to(said(ada, bram, :not_once), sheet, bram, 0) == [:spinner]
  expect open_to(said(ada, bram, :not_once), sheet, bram, 12) == [:loom, :spinner]
  expect open_to(said(bram, ada, :not_once), sheet, bram, 12) == [:spinner]
}

test "someone can't have a machine if their partner in a handover is away" {
  sheet = sheet_of([".. .. -. .. .. .. .."])
  expect open_to(said(bram, ada, :always_to(:loom)), sheet, bram, 3) == [:spinner]
  expect open_to(said(bram, ada, :always_to(:loom)), sheet, bram, 5) == [:loom, :spinner]
  expect open_to(said(ada, bram, :always_from(:loom)), sheet, bram, 5) == [:spinner]
  expect open_to(said(ada, bram, :always_to(:loom)), sheet, bram, 5) == [:loom, :spinner]
}

test "a dated handover has to be on a machine that both people know" {
  mill = said(cleo, dov, :ending(8))
  expect open_to(mill, Sheet {}, cleo, 8) == [:spinner]
  expect open_to(mill, Sheet {}, cleo, 9) == [:loom, :spinner]
}

test "a note that someone is on duty doesn't make them rested, or give them another shift" {
  mill = two_machine_mill()
  expect obstacle(mill, sheet_of(["*. .. .. .. .. .. .L"]), ada, 0, :loom) == :on_break
  expect obstacle(mill, sheet_of(["*. L. L. L. L. L. L."]), ada, 0, :loom) == :no_shifts_left
  expect obstacle(mill, sheet_of(["*. L. L. L. L. L. .."]), ada, 0, :loom) is none
}

test "a remark about handing over to oneself is read from both ends" {
  sheet = sheet_of([".. .. -. .. .. .. .."])
  expect obstacle(said(ada, ada, :always_to(:loom)), sheet, ada, 3, :loom) == :remark(0)
  expect obstacle(said(ada, ada, :always_from(:loom)), sheet, ada, 5, :loom) == :remark(0)
}
