// Puts a sheet's troubles into words.
import ../rules/availability
import ../rules/cards { Obstacle }
import ../rules/mill { Machine, Mill, Worker }
import ../rules/roster
import ../rules/sheet { Sheet }
import ../rules/shortage { Shortage }
import ../rules/troubles { Trouble }
import ../rules/week { Shift }
import ../rules/workload
import ./names { crew, machinery, person, shift_phrase }
import ./quotes

pub fn describe(mill: Mill, sheet: Sheet, trouble: Trouble) -> Text {
  match trouble {
    :untrained(square, machine) => "{person(square.worker)} isn’t trained on the {machine.label}."
    :too_close(worker, first, second) => {
      off = names.number_of_shifts(mill.cards[worker].min_break)
      "{person(worker)} needs {off} off between {shift_phrase(first)} and {shift_phrase(second)}."
    }
    :too_many(worker) => {
      worked = names.number_of_shifts(sheet.shifts_worked(worker))
      "{person(worker)} is down for {worked}, but only works {mill.cards[worker].shifts}."
    }
    :crowded(shift, machine) => {
      operators = crew(roster.operators(mill, sheet, shift, machine))
      "The {machine.label} takes one worker, but has {operators} on {shift_phrase(shift)}."
    }
    :short(shortage) => describe_shortage(shortage)
    :contradicts(index) => "{quotes.mention(mill.remarks, index)} can’t be true now."
    :no_room(worker) => {
      owed = names.number_of_shifts(workload.shifts_owed(mill, sheet, worker))
      "{person(worker)} still owes {owed}, and hasn’t enough room left."
    }
    :stranded_note(square) => "{person(square.worker)} is on duty on {shift_phrase(square.shift)}, but isn’t available for any machine."
  }
}

fn describe_shortage(shortage: Shortage) -> Text {
  machines = machinery(shortage.machines)
  left = match shortage.workers.size {
    0 => "nobody is available for {machines}"
    1 => "{machines} need {shortage.machines.size} workers, but only {crew(shortage.workers)} is available"
    else => "{machines} need {shortage.machines.size} workers, but only {crew(shortage.workers)} are available"
  }

  "Shortage on {shift_phrase(shortage.shift)}: {left}."
}

// Accounts for everyone who's trained on one of these machines, but can't take any of them.
pub fn absences(mill: Mill, sheet: Sheet, shift: Shift, machines: [Machine]) -> List<Text> {
  var absent = Map<Text, List<Worker>>()
  for worker in mill.workers() {
    if availability.is_available_for_any(mill, sheet, worker, shift, machines) { continue }

    for machine in machines {
      text = excuse(availability.obstacle(mill, sheet, worker, shift, machine) else continue)
        else continue
      edit workers = absent.get_or_insert(text, [])
      if not workers.has(worker) { workers.push(worker) }
    }
  }

  absent.map((text, workers) => "{text}: {crew(workers)}.")
}

fn excuse(obstacle: Obstacle) -> Text? {
  match obstacle {
    :untrained | :taken => none
    :resting => "Resting"
    :busy(machine) => "On the {machine.label}"
    :on_break => "On a break"
    :no_shifts_left => "No shifts left"
    :remark(index) => "Ruled out by remark {index + 1}"
  }
}
