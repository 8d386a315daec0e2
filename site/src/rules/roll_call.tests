import ../words/explanations
import ./samples { bram, cleo, edie, finn, sheet_of, two_machine_mill }

const blank = ".. .. .. .. .. .. .."

test "a machine starts switched off once someone is on it, but not for an on-duty note" {
  sheet = sheet_of(["L. *. .. .. .. .. .."])
  expect RollCall(two_machine_mill(), sheet, 0).machines == [:spinner]
  expect RollCall(two_machine_mill(), sheet, 2).machines == [:loom, :spinner]
}

test "machines are named in the mill's order, and one that it lacks can't be switched on" {
  (mill, sheet) = (two_machine_mill(), sheet_of(["L. .. .. .. .. .. .."]))
  var call = RollCall(mill, sheet, 0)
  for machine in [Machine.loom, :boiler, :loom] { call.switch(mill, machine, true) }
  expect call.machines == [:loom, :spinner]
  call.switch(mill, :spinner, false)
  expect call.machines == [:loom]
}

test "a break from Sunday night keeps someone out of Monday's roll call" {
  mill = two_machine_mill()
  sheet = sheet_of([".. .. .. .. .. .. .L", blank, blank, ".. .. .. .. .. .. .S"])
  expect RollCall(mill, sheet, 0).workers(mill, sheet) == [bram, cleo, edie, finn]
}

fn said(rows: List<Text>, shift: Shift) -> Text {
  (mill, sheet) = (two_machine_mill(), sheet_of(rows))
  explanations.roll_call(mill, sheet, RollCall(mill, sheet, shift))
}

test "a roll call names its workers, or nobody, or asks for some machines" {
  (rest, spinner) = (".- .. .. .. .. .. ..", ".S .. .. .. .. .. ..")
  expect said([rest, rest, rest], 1)
    == "Available on Monday night for the loom and the spinner: Dov, Edie and Finn."
  expect said([rest, rest, spinner], 1) == "Available on Monday night for the loom: nobody."
  expect said([".L .. .. .. .. .. ..", spinner], 1) == "Choose some machines."
}
