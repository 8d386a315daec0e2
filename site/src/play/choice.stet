// Which roster is on the desk, and how an address names it.
import ../puzzles/chapters { chapters }
import ../puzzles/generate { Draft }

pub type Choice = chapter(index: Size)

// The name that the roster has in an address and in saved progress.
pub fn Choice.code(self) -> Text {
  match self {
    :chapter(index) => "{index + 1}"
  }
}

pub fn Choice.parse(code: Str) -> Choice? {
  number = try code.parse_digits(10)
  if 1 <= number <= chapters.size { :chapter(number - 1) } else { none }
}

pub fn Choice.draft(self) -> Draft {
  match self {
    :chapter(index) => chapters[index].draft()
  }
}

pub data Heading { kicker: Text, title: Text, story: Text }

pub fn Choice.heading(self) -> Heading {
  match self {
    :chapter(index) => Heading {
      kicker: "Roster {index + 1} of {chapters.size}",
      title: chapters[index].title,
      story: chapters[index].story,
    }
  }
}

expect Choice.parse("8") == :chapter(7) and Choice.chapter(7).code() == "8"
expect ["", "0", "9", "-1", "one"].all(code => Choice.parse(code) is none)
