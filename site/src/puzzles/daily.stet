// The daily roster, which gets harder through the week. It depends on nothing but its date.
import time { Date }
import ../rules/grades { Grade }
import ../rules/puzzle { Puzzle }
import ../rules/week { shift_count }
import ./draft { Draft }
import ./graded
import ./sizes { MillSize }

// This is far above the seeds that fresh rosters are dealt, so none of them gives a day away.
const seed_of_day_zero = 2_000_000_000

pub fn grade(date: Date) -> Grade {
  // Monday is 1, and Sunday is 7.
  claim (result == :apprentice) == (date.weekday() <= 2)
  claim (result == :foreman) == (date.weekday() >= 6)

  match date.weekday() {
    1 | 2 => :apprentice
    3 | 4 | 5 => :journeyman
    else => :foreman
  }
}

pub fn make(date: Date) -> Draft {
  // It's never refused when it's opened, so it has one solution and no hint above the day's grade.
  claim result.grade == grade(date) and Puzzle.of(result.mill, result.ink, grade(date)) is not none
  claim 2 * result.mill.workers().sum(worker => result.ink.shifts_worked(worker))
    <= result.mill.machines.size * shift_count

  graded.make(MillSize.medium.recipe(), grade(date), u32(seed_of_day_zero + date.day_number()))
}
