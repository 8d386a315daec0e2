// Going from one roster to another, which is always done by changing the address.
import router
import time
import ../puzzles/chapters { chapters }
import ../puzzles/sizes { MillSize }
import ../rules/grades { Grade }
import ./choice { Choice }
import ./chosen_grade

// Seeds are kept short enough to read out.
const seed_count = 1_000_000

pub fn address(choice: Choice) -> Href { "?roster={choice.code()}" }

// The day changes at the player's own midnight.
pub fn today() -> time.Date { time.date(Clock.now() + 1m * Window.utc_offset_minutes()) }

pub fn go_to_daily() { router.push(address(:daily(today()))) }

pub fn go_to_fresh(size: MillSize, grade: Grade) {
  router.push(address(:fresh(size, grade, u32(Random.below(seed_count)))))
}

pub fn go_on_from(choice: Choice) {
  match choice {
    :chapter(index) if index + 1 < chapters.size => router.push(address(:chapter(index + 1)))
    :chapter(_) => go_to_fresh(:large, chosen_grade.grade)
    :daily(_) | :old_daily(_) => go_to_fresh(:medium, chosen_grade.grade)
    :old_fresh(size, _) => go_to_fresh(size, chosen_grade.grade)
    :fresh(size, grade, _) => go_to_fresh(size, grade)
  }
}
