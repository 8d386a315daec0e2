// The grid of workers and shifts, in any state from empty to finished.
import ./mill { Machine, Worker, max_workers }
import ./week { Shift, shift_count, shifts }

const every_worker: List<Worker> = [0, 1, 2, 3, 4, 5, 6, 7, 8, 9, 10]

// `duty` is a note that someone works a shift, made before it's known on which machine.
pub type Mark = blank | rest | duty | runs(Machine)

// The game's rules are written in terms of the small functions in this file. Their claims are
// about the bare marks, so that a mistake in one can't change the rules along with the code.
pub fn Mark.is_work(self) -> Bool {
  claim result == (self != :blank and self != :rest)

  self is :duty | :runs(_)
}

// Whether a square with this mark could turn out to hold `final`.
pub fn Mark.allows(self, final: Mark) -> Bool {
  claim result
    == (self == final
      or self == :blank
      or (self == :rest and final == :blank)
      or (self == :duty and final is :runs(_)))

  match self {
    :blank => true
    :rest => not final.is_work()
    :duty => final.is_work()
    :runs(_) => final == self
  }
}

pub data Square { worker: Worker, shift: Shift }

// There are rows for the largest crew. Those past the end of a mill's cards are never looked at.
pub data Sheet { rows: [[Mark; shift_count]; max_workers] = [[:blank; shift_count]; max_workers] }

pub fn Sheet.at(self, worker: Worker, shift: Shift) -> Mark { @rows[worker][shift] }

pub fn Sheet.set(edit self, worker: Worker, shift: Shift, mark: Mark) {
  claim every row: Worker {
    every column: Shift {
      @rows[row][column]
        == if row == worker and column == shift { mark } else { (old @rows)[row][column] }
    }
  }

  @rows[worker][shift] = mark
}

pub fn Sheet.holds(self, square: Square) -> Mark {
  claim result == @rows[square.worker][square.shift]

  @at(square.worker, square.shift)
}

pub fn Sheet.put(edit self, square: Square, mark: Mark) {
  claim every other: Square {
    @holds(other) == if other == square { mark } else { (old self).holds(other) }
  }

  @set(square.worker, square.shift, mark)
}

// Whether `full` keeps every mark on this sheet.
pub spec fn Sheet.allows(self, full: Sheet) -> Bool {
  every worker: Worker {
    every shift: Shift { @at(worker, shift).allows(full.at(worker, shift)) }
  }
}

pub fn Sheet.is_kept_by(self, full: Sheet) -> Bool {
  claim result == @allows(full)

  every_worker.all(worker => shifts.all(shift => @at(worker, shift).allows(full.at(worker, shift))))
}

pub fn Sheet.works(self, worker: Worker, shift: Shift) -> Bool {
  claim result == (@rows[worker][shift] is :duty | :runs(_))

  @at(worker, shift).is_work()
}

pub fn Sheet.runs(self, worker: Worker, shift: Shift, machine: Machine) -> Bool {
  claim result == (@rows[worker][shift] == :runs(machine))

  @at(worker, shift) is :runs(marked) and marked == machine
}

pub fn Sheet.shifts_worked(self, worker: Worker) -> Int {
  claim result == @rows[worker].count(mark => mark is :duty | :runs(_))

  shifts.count(shift => @works(worker, shift))
}

// Reads a row for each worker, with a character for each shift: a machine's letter, `-` for rest,
// `*` for duty or `.` for a blank. Spaces are ignored.
pub fn Sheet.parse(rows: [Text]) -> Sheet? {
  var sheet = Sheet {}
  for index, row in rows {
    letters = row.replace(" ", "")
    if letters.size != shift_count { return none }
    for shift in shifts {
      sheet.set(try Worker.of(index), shift, try Mark.from_letter(Char(letters[shift])))
    }
  }

  sheet
}

// Writes a row in the form that `parse` reads.
pub fn Sheet.row_text(self, worker: Worker) -> Text {
  shifts.map(shift => "{@at(worker, shift).letter()}").join("")
}

fn Mark.letter(self) -> Char {
  match self {
    :blank => '.'
    :rest => '-'
    :duty => '*'
    :runs(machine) => machine.letter
  }
}

fn Mark.from_letter(letter: Char) -> Mark? {
  match letter {
    '.' => :blank
    '-' => :rest
    '*' => :duty
    else => :runs(try Machine.all.first_where(machine => machine.letter == letter))
  }
}

test "a sheet reads back as it was written" (sheet: Sheet) {
  expect Sheet.parse(List.filled_by(max_workers, i => sheet.row_text(Worker(i)))) == sheet
}

expect Sheet.parse(["L-"]) is none
expect Sheet.parse(["L- .. .. .. .. .. .?"]) is none
