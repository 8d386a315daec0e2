import ../rules/mill { Card, Remark }
import ../rules/samples { ada, bram, sheet_of, two_machine_mill }

fn said(mill: Mill, rows: List<Text>) -> List<Text> {
  sheet = sheet_of(rows)
  troubles.find(mill, sheet).map(trouble => describe(mill, sheet, trouble))
}

test "each kind of trouble has a sentence" {
  mill = two_machine_mill([Remark { giver: ada, taker: bram, says: :not_once }])
  blank = ".. .. .. .. .. .. .."
  expect said(mill, ["S. .. .. .. .. .. .."]) == ["Ada isn’t trained on the spinner."]
  expect said(mill, [blank, blank, blank, blank, ".S .. .. .. .. .. S."]).first()
    == "Edie needs 3 shifts off between Sunday’s day shift and Monday night."
  expect said(mill, ["L. L. L. L. L. L. L."]).first()
    == "Ada is down for 7 shifts, but only works 6."
  expect said(mill, [".L .. .. .. .. .. ..", ".L .. .. .. .. .. .."])
    == ["The loom takes one worker, but has Ada and Bram on Monday night."]
  expect said(mill, ["L. .. .. .. .. .. ..", ".L .. .. .. .. .. .."])
    == ["Ada’s remark (1) can’t be true now."]
  expect said(mill, ["L. .. .. .. -- -- .."])
    == ["Ada still owes 5 shifts, and hasn’t enough room left."]
  expect said(mill, ["*. .. .. .. .. .. ..", "L. .. .. .. .. .. .."])
    == ["Ada is on duty on Monday’s day shift, but isn’t available for any machine."]
}

test "a shortage of three machines names the two people who are left for them" {
  card = Card { skills: [:loom, :vat, :boiler], shifts: 7, min_break: 1 }
  mill = Mill { machines: [:loom, :vat, :boiler], cards: [card, card] }
  expect said(mill, []).first()
    == "Shortage on Monday’s day shift: the loom, the dye vat and the boiler need 3 workers, but only Ada and Bram are available."
}

test "absences account for everyone who's trained but not available" {
  mill = two_machine_mill([Remark { giver: ada, taker: bram, says: :not_once }])
  sheet = sheet_of([
    ".. .. .. .. .. .. .L",
    ".. .. .. .. .. .. ..",
    "S. .. .. .. .. .. ..",
    "-. .. .. .. .. .. ..",
    ".. .. S. .. S. .. ..",
  ])

  expect absences(mill, sheet, 0, [:loom])
    == ["On a break: Ada.", "Ruled out by remark 1: Bram.", "On the spinner: Cleo."]
  expect absences(mill, sheet, 0, [:spinner]) == ["Resting: Dov.", "No shifts left: Edie."]
}
