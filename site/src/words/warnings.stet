// Puts a sheet's troubles into words.
import ../rules/availability
import ../rules/cards { Obstacle }
import ../rules/mill { Machine, Mill, Worker }
import ../rules/roster
import ../rules/sheet { Sheet }
import ../rules/shortage { Shortage }
import ../rules/troubles { Trouble }
import ../rules/week { Shift }
import ../rules/workload
import ./names { crew, machinery, person, shift_phrase }
import ./quotes

pub fn describe(mill: Mill, sheet: Sheet, trouble: Trouble) -> Text {
  match trouble {
    :untrained(square, machine) => "{person(square.worker)} isn’t trained on the {machine.label}."
    :too_close(worker, first, second) => {
      off = shift_count(mill.cards[worker].min_break)
      "{person(worker)} needs {off} off between {shift_phrase(first)} and {shift_phrase(second)}."
    }
    :too_many(worker) => {
      worked = shift_count(sheet.shifts_worked(worker))
      "{person(worker)} is down for {worked}, but only works {mill.cards[worker].shifts}."
    }
    :crowded(shift, machine) => {
      operators = crew(roster.operators(mill, sheet, shift, machine))
      "The {machine.label} takes one worker, but has {operators} on {shift_phrase(shift)}."
    }
    :short(shortage) => describe_shortage(shortage)
    :contradicts(index) => "{quotes.mention(mill.remarks, index)} can’t be true now."
    :no_room(worker) => {
      owed = shift_count(workload.shifts_owed(mill, sheet, worker))
      "{person(worker)} still owes {owed}, and hasn’t enough room left."
    }
  }
}

fn describe_shortage(shortage: Shortage) -> Text {
  machines = machinery(shortage.machines)
  left = match shortage.workers.size {
    0 => "nobody is available for {machines}"
    1 => "{machines} need {shortage.machines.size} workers, but only {crew(shortage.workers)} is available"
    else => "{machines} need {shortage.machines.size} workers, but only {crew(shortage.workers)} are available"
  }

  "Shortage on {shift_phrase(shortage.shift)}: {left}."
}

pub fn shift_count(count: Int) -> Text { count.with_noun("shift", "shifts") }

// Says why each person who's trained on one of these machines can't take any of them.
pub fn absences(mill: Mill, sheet: Sheet, shift: Shift, machines: [Machine]) -> List<Text> {
  mill.workers().filter_map(worker => absence(mill, sheet, worker, shift, machines))
}

fn absence(mill: Mill, sheet: Sheet, worker: Worker, shift: Shift, machines: [Machine]) -> Text? {
  var excuses = List<Text>()
  for machine in machines {
    obstacle = try availability.obstacle(mill, sheet, worker, shift, machine)
    if excuse(mill, obstacle) is some(text) and not excuses.has(text) { excuses.push(text) }
  }

  if excuses.is_empty() { none } else { "{person(worker)} {names.listed(excuses)}." }
}

fn excuse(mill: Mill, obstacle: Obstacle) -> Text? {
  match obstacle {
    :untrained | :taken => none
    :resting => "is resting"
    :busy(machine) => "is on the {machine.label}"
    :on_break(worked) => "works {shift_phrase(worked)} and needs a break"
    :no_shifts_left => "has no shifts left"
    :remark(index) => "is ruled out by remark {index + 1}"
  }
}
