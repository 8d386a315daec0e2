// Puts a hint's reasoning, or a roll call, into words.
import ../rules/advice { Advice }
import ../rules/hints { Hint }
import ../rules/mill { Machine, Mill, Worker }
import ../rules/reasons { Move }
import ../rules/roll_call { RollCall }
import ../rules/sheet { Sheet, Square }
import ../rules/shortage
import ../rules/week { Shift }
import ../rules/workload
import ./names { crew, machinery, person, shift_phrase }
import ./quotes

pub fn explain(mill: Mill, sheet: Sheet, advice: Advice) -> Text {
  match advice {
    :rub_out(squares) => wrong_marks(squares)
    :step(hint) => reasoning(mill, sheet, hint)
  }
}

const most_marks_named = 3

fn wrong_marks(squares: [Square]) -> Text {
  var named = squares[..min(most_marks_named, squares.size)].map(
    square => "{person(square.worker)} on {shift_phrase(square.shift)}"
  )

  if named is [only] { return "The mark for {only} is wrong." }
  if squares.size > named.size { named.push("{squares.size - named.size} more") }
  "{squares.size} of your marks are wrong: {names.listed(named)}."
}

fn reasoning(mill: Mill, sheet: Sheet, hint: Hint) -> Text {
  places = names.listed(hint.moves.map(move => shift_phrase(move.square.shift)))
  match hint.reason {
    :group(shift, machines) => group(mill, sheet, shift, machines)
      + if machines.size > 1 { only_choices(hint.moves) } else { "" }
    :on_duty(square) => "{person(square.worker)} is on duty on {places}." + only_choices(hint.moves)
    :handover(index, shift) => handover(mill, index, shift, hint.moves)
    :needs_shifts(worker) =>
      "{owing(mill, sheet, worker)} Every way of fitting that in uses {places}."
    :needs_room(worker) =>
      "{owing(mill, sheet, worker)} There’s only room for that by resting on {places}."
    :forced_rest(worker) =>
      "{person(worker)} isn’t available for any machine on {places}, and so has to rest."
  }
}

fn group(mill: Mill, sheet: Sheet, shift: Shift, machines: [Machine]) -> Text {
  workers = crew(shortage.workers_for(mill, sheet, shift, machines))
  when = "On {shift_phrase(shift)}"
  match machines.size {
    1 => "{when}, only {workers} could cover {machinery(machines)}."
    2 => "{when}, only {workers} could cover {machinery(machines)}, so both are needed."
    else => "{when}, only {workers} could cover {machinery(machines)}, so all are needed."
  }
}

fn handover(mill: Mill, index: Size, shift: Shift, moves: [Move]) -> Text {
  remark = mill.remarks[index]
  (giver, taker, source) =
    (person(remark.giver), person(remark.taker), quotes.mention(mill.remarks, index))
  (first, second) = (shift_phrase(shift), shift_phrase(week.after(shift)))
  match remark.says {
    :sometime(_) => "There’s just one place left for {source}, at the end of {first}."
    :always_to(machine) =>
      "{giver} runs the {machine.label} on {first}, so by {source}, {taker} has it next."
    :always_from(machine) =>
      "{taker} runs the {machine.label} on {second}, so by {source}, {giver} has it just before."
    else => "By {source}, {giver} works {first} and {taker} works {second}, on the same machine."
      + only_choices(moves)
  }
}

fn owing(mill: Mill, sheet: Sheet, worker: Worker) -> Text {
  owed = names.number_of_shifts(workload.shifts_owed(mill, sheet, worker))
  "{person(worker)} still owes {owed}, and can only take a machine in the dotted squares."
}

// Accounts for each machine that a hint names, when its reason only shows that someone is at work.
fn only_choices(moves: [Move]) -> Text {
  var text = ""
  for move in moves {
    if move.mark is :runs(machine) {
      text += " For {person(move.square.worker)}, it can only be the {machine.label}."
    }
  }

  text
}

pub fn roll_call(mill: Mill, sheet: Sheet, call: RollCall) -> Text {
  if call.machines.is_empty() { return "Choose some machines." }
  workers = call.workers(mill, sheet)
  who = if workers.is_empty() { "nobody" } else { crew(workers) }
  "Available on {shift_phrase(call.shift)} for {machinery(call.machines)}: {who}."
}
