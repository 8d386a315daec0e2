// Which roster is on the desk, and how an address names it.
import time { Date }
import ../puzzles/chapters { chapters }
import ../puzzles/daily
import ../puzzles/draft { Draft }
import ../puzzles/graded
import ../puzzles/old_generator
import ../puzzles/sizes { MillSize }
import ../rules/grades { Grade }
import ../words/names

pub type Choice =
  | chapter(index: Size)
  | daily(Date)
  | fresh(MillSize, Grade, seed: u32)
  // These two are from before rosters had grades. Only old links and saved marks still name them.
  | old_daily(Date)
  | old_fresh(MillSize, seed: u32)

// The name that the roster has in an address and in saved progress.
pub fn Choice.code(self) -> Text {
  match self {
    :chapter(index) => "{index + 1}"
    :daily(date) => "daily-{date}"
    :fresh(size, grade, seed) => "{size.name}-{grade.name}-{seed}"
    :old_daily(date) => "{date}"
    :old_fresh(size, seed) => "{size.name}-{seed}"
  }
}

pub fn Choice.parse(code: Str) -> Choice? {
  if Date.parse(code) is some(date) { return :old_daily(date) }
  if code.strip_prefix("daily-") is some(date) { return :daily(try Date.parse(date)) }
  if code.cut('-') is (name, some(rest)) {
    size = try MillSize.from_name(name)
    (grade, some(seed)) = rest.cut('-') else return :old_fresh(size, try parse_seed(rest))
    return :fresh(size, try Grade.from_name(grade), try parse_seed(seed))
  }

  number = try code.parse_digits(10)
  if 1 <= number <= chapters.size { :chapter(number - 1) } else { none }
}

fn parse_seed(text: Str) -> u32? { u32.of(try text.parse_digits(10)) }

// For anything but a chapter, this can take a second or so.
pub fn Choice.draft(self) -> Draft {
  claim match self {
    :daily(date) => result.grade == daily.grade(date)
    :fresh(_, grade, _) => result.grade == grade
    else => result.grade is none
  }

  match self {
    :chapter(index) => chapters[index].draft()
    :daily(date) => daily.make(date)
    :fresh(size, grade, seed) => graded.make(size.recipe(), grade, seed)
    :old_daily(date) => old_generator.make(:medium, date.day_number())
    :old_fresh(size, seed) => old_generator.make(size, seed)
  }
}

pub data Heading { kicker: Text, title: Text, story: Text }

pub fn Choice.heading(self) -> Heading {
  // A daily roster's heading never promises another grade than the roster has.
  claim if self is :daily(date) {
    if @draft() returns draft {
      draft.grade is some(grade) and result.kicker == "{names.grade(grade)}’s daily roster, {date}"
    }
  }

  match self {
    :chapter(index) => Heading {
      kicker: "Roster {index + 1} of {chapters.size}",
      title: chapters[index].title,
      story: chapters[index].story,
    }
    :daily(date) => daily_heading("{names.grade(daily.grade(date))}’s daily", date)
    :fresh(size, grade, seed) => fresh_heading("{names.grade(grade)}’s", size, seed)
    :old_daily(date) => daily_heading("Daily", date)
    :old_fresh(size, seed) => fresh_heading("Fresh", size, seed)
  }
}

fn daily_heading(kind: Str, date: Date) -> Heading {
  Heading {
    kicker: "{kind} roster, {date}",
    title: "Down Again",
    story: "It falls off the wall every morning, and nobody will find a better pin. Everyone gets the same roster for this date.",
  }
}

fn fresh_heading(kind: Str, size: MillSize, seed: u32) -> Heading {
  Heading {
    kicker: "{kind} roster no. {seed}",
    title: "The {size.label}",
    story: "Another week, and another mishap. Send this page’s address to a friend, and they’ll get the same roster.",
  }
}

test "a code reads back as the roster that it names" (
  size: MillSize,
  grade: Grade,
  seed: u32,
  date: Date,
) {
  for choice in [
    Choice.chapter(seed % chapters.size),
    :daily(date),
    :fresh(size, grade, seed),
    :old_daily(date),
    :old_fresh(size, seed),
  ] {
    expect Choice.parse(choice.code()) == choice
  }
}

expect Choice.parse("8") == :chapter(7)

expect [
  "", "0", "9", "-1", "one", "huge-1", "small-", "small--1", "small-99999999999", "2027-02-30",
  "small--foreman-1", "small-foreman", "small-foreman--1", "small-foreman-1-1", "small-Foreman-1",
  "daily", "daily-", "daily-20", "daily-2027-02-30", "daily-foreman-2027-01-11",
].all(code => Choice.parse(code) is none)
