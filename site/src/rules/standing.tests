import ./mill { Saying }
import ./samples { ada, bram, edie, finn, sheet_of, two_machine_mill, two_machine_roster }

fn standing(giver: Worker, taker: Worker, says: Saying, sheet: Sheet) -> Standing {
  remark = Remark { giver, taker, says }
  of(two_machine_mill([remark]), sheet, remark)
}

test "one handover bears out a remark about one, but not a remark about all of them" {
  once = sheet_of(["L. .. .. .. .. .. ..", ".L .. .. .. .. .. .."])
  expect standing(ada, bram, :ending(0), once) == :borne_out
  expect standing(ada, bram, :sometime(:loom), once) == :borne_out
  expect standing(ada, bram, :always_to(:loom), once) == :open
  expect standing(ada, bram, :always_from(:loom), once) == :open
  expect standing(ada, bram, :not_once, once) == :contradicted
  expect standing(bram, ada, :not_once, once) == :open
}

test "a finished roster bears out the rest" {
  expect standing(ada, bram, :always_to(:loom), two_machine_roster()) == :borne_out
  expect standing(edie, finn, :not_once, two_machine_roster()) == :borne_out
}
