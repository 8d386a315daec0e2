// Remarks, as the workers would say them.
import ../rules/mill { Remark, Worker }
import ./names { person, shift_phrase }

pub fn speaker(remark: Remark) -> Worker {
  if remark.says is :always_from(_) { remark.taker } else { remark.giver }
}

pub fn quote(remark: Remark) -> Text {
  (giver, taker) = (person(remark.giver), person(remark.taker))
  match remark.says {
    :ending(shift) => "At the end of {shift_phrase(shift)}, I hand over to {taker}."
    :sometime(machine) => "I hand the {machine.label} over to {taker} at least once."
    :always_to(machine) => "Whenever I run the {machine.label}, {taker} has it next."
    :always_from(machine) => "Whenever I run the {machine.label}, I take it over from {giver}."
    :not_once => "I never hand over to {taker}."
  }
}

// How a warning or a hint refers to a remark. Its number is its place in the list.
pub fn mention(remarks: [Remark], index: Size) -> Text {
  "{person(speaker(remarks[index]))}’s remark ({index + 1})"
}

test "the speaker is the one who says “I”" {
  giving = Remark { giver: 0, taker: 1, says: :always_to(:vat) }
  taking = Remark { ..giving, says: :always_from(:vat) }
  expect speaker(giving) == 0 and quote(giving) == "Whenever I run the dye vat, Bram has it next."
  expect speaker(taking) == 1
    and quote(taking) == "Whenever I run the dye vat, I take it over from Ada."
  expect mention([giving, taking], 1) == "Bram’s remark (2)"
}
