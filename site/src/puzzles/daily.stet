// The daily roster, which gets harder through the week. It depends on nothing but its date.
import time { Date }
import ../rules/grades { Grade }
import ./generate { Draft }
import ./graded
import ./sizes { MillSize }

// This is far above the seeds that fresh rosters are dealt, so none of them gives a day away.
const seed_of_day_zero = 2_000_000_000

pub fn grade(date: Date) -> Grade {
  match date.weekday() {
    1 | 2 => :apprentice
    3 | 4 | 5 => :journeyman
    else => :foreman
  }
}

pub fn make(date: Date) -> Draft {
  graded.make(MillSize.medium.recipe(), grade(date), u32(seed_of_day_zero + date.day_number()))
}
