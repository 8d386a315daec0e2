import ./mill { Card, Saying }
import ./samples {
  ada, bram, cleo, dov, edie, finn, sheet_of, two_machine_mill, two_machine_roster,
}
import ./sheet { Mark }

test "a roster is finished whether its rests are marked or left blank" {
  var roster = two_machine_roster()
  expect is_finished(two_machine_mill(), roster)
  roster.set(ada, 1, :blank)
  expect is_finished(two_machine_mill(), roster)
  expect not is_finished(two_machine_mill(), Sheet {})
}

test "changing who works any one square spoils a roster" (
  worker: Worker,
  shift: Shift,
  mark: Mark,
) {
  var roster = two_machine_roster()
  was = roster.at(worker, shift)
  roster.set(worker, shift, mark)
  is_same = worker > finn or mark == was or not (mark.is_work() or was.is_work())
  expect is_finished(two_machine_mill(), roster) == is_same
}

fn loom_mill(shift_counts: List<Int>) -> Mill {
  cards = shift_counts.map(count => Card { skills: [:loom], shifts: count, min_break: 1 })
  Mill { machines: [:loom], cards }
}

test "Sunday night and Monday day are too close, like any other neighbors" {
  clashing = sheet_of(["L- L- L- L- L- L- -L", "-L -L -L -L -L -L --", "-- -- -- -- -- -- L-"])
  rested = sheet_of(["L- L- L- L- L- L- L-", "-L -L -L -L -L -L --", "-- -- -- -- -- -- -L"])
  expect not is_finished(loom_mill([7, 6, 1]), clashing)
  expect is_finished(loom_mill([7, 6, 1]), rested)
  expect not is_finished(loom_mill([7, 5, 2]), rested)
}

test "a staffed roster isn't finished if someone is untrained or needs a longer break" {
  var untrained = two_machine_mill(), tired = two_machine_mill()
  untrained.cards[cleo].skills = [:spinner]
  tired.cards[bram].min_break = 2
  expect not is_finished(untrained, two_machine_roster())
  expect not is_finished(tired, two_machine_roster())
}

fn holds(giver: Worker, taker: Worker, says: Saying) -> Bool {
  is_finished(two_machine_mill([Remark { giver, taker, says }]), two_machine_roster())
}

test "each kind of remark is read in the right direction" {
  expect holds(bram, cleo, :ending(5)) and not holds(cleo, bram, :ending(5))
  expect holds(cleo, ada, :sometime(:loom)) and not holds(ada, cleo, :sometime(:loom))
  expect holds(ada, bram, :always_to(:loom)) and not holds(bram, ada, :always_to(:loom))
  expect holds(bram, cleo, :always_from(:loom)) and not holds(bram, cleo, :always_to(:loom))
  expect holds(edie, finn, :not_once) and not holds(dov, finn, :not_once)
}

test "a handover is on one machine, and may cross the end of the week" {
  expect holds(bram, ada, :ending(13))
  expect not holds(bram, cleo, :ending(13))
  expect not holds(bram, cleo, :sometime(:spinner))
}
