// What the page calls people, shifts, machines and grades.
import ../rules/grades { Grade }
import ../rules/mill { Machine, Worker }
import ../rules/week { Shift }

// Each name has an initial of its own, which is all that there's room for on the wheel.
const people = ["Ada", "Bram", "Cleo", "Dov", "Edie", "Finn", "Gwen", "Hal", "Ivy", "Jem", "Kit"]
const days = ["Monday", "Tuesday", "Wednesday", "Thursday", "Friday", "Saturday", "Sunday"]

pub fn person(worker: Worker) -> Text { people[worker] }

pub fn initial(worker: Worker) -> Text { people[worker].first_bytes(1) }

pub fn is_night(shift: Shift) -> Bool { shift % 2 == 1 }

pub fn short_day(shift: Shift) -> Text { days[shift / 2].first_bytes(3) }

// A shift as a heading or a label.
pub fn shift_label(shift: Shift) -> Text {
  "{days[shift / 2]} {if is_night(shift) { "night" } else { "day" }}"
}

// A shift as part of a sentence.
pub fn shift_phrase(shift: Shift) -> Text {
  if is_night(shift) { shift_label(shift) } else { "{days[shift / 2]}’s day shift" }
}

pub fn number_of_shifts(count: Int) -> Text { count.with_noun("shift", "shifts") }

pub fn listed(items: [Text]) -> Text {
  last = items.last() else return ""
  if items.size == 1 { last } else { "{items[..items.size - 1].join(", ")} and {last}" }
}

pub fn crew(workers: [Worker]) -> Text { listed(workers.map(person)) }

pub fn machinery(machines: [Machine]) -> Text {
  listed(machines.map(machine => "the {machine.label}"))
}

pub fn grade(grade: Grade) -> Text { capitalized(grade.name) }

// What a grade asks of the player.
pub table demand(grade: Grade) -> Str {
  :apprentice => "One machine, note or remark at a time"
  :journeyman => "Also fit a worker’s shifts into the week"
  :foreman    => "Also find groups of machines with few hands"
}

pub fn capitalized(text: Str) -> Text {
  first = text.first_bytes(1)
  first.upper_ascii() + text[first.size..]
}

expect crew([0]) == "Ada"
  and crew([0, 2]) == "Ada and Cleo"
  and crew([1, 3, 10]) == "Bram, Dov and Kit"

expect capitalized(machinery([:loom, :vat])) == "The loom and the dye vat"
expect shift_phrase(2) == "Tuesday’s day shift" and shift_phrase(13) == "Sunday night"
