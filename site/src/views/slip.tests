import random
import test_tabs { BrowserTab, css, open_tab }
import ../playing { start_again }
import ../puzzles/chapters { chapters }
import ../puzzles/players { careless_marks, puzzle_of, right_marks }
import ../reading { labels_called_wrong, places, row, rows, square }
import ../rules/mill { Worker }
import ../rules/sheet { Square }
import ../rules/week { Shift }
import ../storing { blank_tab_with, progress_text }
import ../words/names

with test_tabs

test "the slip counts the places that are filled" {
  tab = open_tab("/")
  expect places(tab) == "8 of 14 places filled."
  tab.click(square(1, 4))
  expect places(tab) == "9 of 14 places filled."
}

test "too short a break across the end of the week is reported, on both squares" {
  tab = open_tab("/?roster=2")
  tab.click(square(0, 13))
  tab.click(square(0, 1))
  expect tab.texts(css(".warning-text")).first()
    == "Ada needs 2 shifts off between Sunday night and Monday night."
  expect tab.count(css(".blamed")) == 2 and tab.attribute(square(0, 13), "aria-invalid") == "true"
  expect tab.texts(css(".tally.stuck b")).first() == "4/2"
  start_again(tab)
  expect tab.count(css(".warning-text")) == 0 and tab.count(css(".blamed")) == 0
}

test "a shortage names the machines and the fewer workers who are left, and draws them" {
  tab = open_tab("/?roster=3")

  // On Friday's day shift Cleo is between two shifts, so this leaves only Ada.
  for worker in [1, 3, 4] { tab.right_click(square(worker, 8)) }
  expect tab.texts(css(".warning-text")).first()
    == "Shortage on Friday’s day shift: the loom and the spinner need 2 workers, but only Ada is available."
  expect tab.texts(css(".absences")) == ["Resting: Bram, Dov and Edie. On a break: Cleo."]
  expect tab.count(css(".cover .plate")) == 2 and tab.count(css(".cover .missing")) == 1
  expect tab.texts(css(".cover .who")) == ["Ada"]
    and tab.count(css(`.cover line[data-worker="0"]`)) == 2
  expect tab.name_of(css(".heading.short")) == "Friday day"

  tab.right_click(square(0, 8))
  expect tab.texts(css(".warning-text")).first()
    == "Shortage on Friday’s day shift: nobody is available for the loom."
}

test "a crowded machine is blamed on just the people who are on it" {
  tab = open_tab("/?roster=3")
  tab.click(square(4, 1))
  expect tab.texts(css(".warning-text")).first()
    == "The loom takes one worker, but has Cleo and Edie on Monday night."
  expect tab.count(css(".blamed")) == 2 and tab.attribute(square(2, 1), "aria-invalid") == "true"
}

test "warnings past the third are counted" {
  tab = open_tab("/")

  // Three shifts have nobody, and Ada and Bram have no room for what they owe.
  for shift in [6, 7, 8] {
    for worker in 0..3 { tab.right_click(square(worker, shift)) }
  }

  expect tab.count(css(".warning-text")) == 3 and tab.texts(css(".more")) == ["And 2 more."]
}

test "a hint's drawing joins each machine to just those who could run it" {
  set_time_limit(120s)
  tab = open_tab("/?roster=8")
  while tab.count(css(".cover .plate")) < 3 { tab.press("h") }

  // Ada knows all three machines, Hal doesn't know the dye vat, and Jem knows nothing else.
  expect tab.texts(css(".cover .who")) == ["Ada", "Hal", "Jem"]
  lines = [0, 7, 9].map(worker => tab.count(css(".cover line[data-worker='{worker}']")))
  expect lines == [3, 2, 1]
    and tab.count(css(".cover line[data-worker='9'][data-machine=vat]")) == 1
  expect tab.count(css(".advised .preview [data-machine=vat]")) == 1
}

test "someone who's noted as on duty during their break isn't counted as available" {
  tab = open_tab("/?roster=3")

  // Cleo is between two shifts on Friday's day shift, so Ada is still the only one left.
  for worker in [1, 3, 4] { tab.right_click(square(worker, 8)) }
  tab.press("d")
  tab.click(square(2, 8))
  expect tab.count(css(".heading.short[aria-label='Friday day']")) == 1
  expect tab.count(css(".off #square-2-8")) == 0 and tab.count(css(".off #square-2-6")) == 1
}

test "an untrained worker is blamed on just that square" {
  tab = open_tab("/?roster=3")
  tab.click(square(3, 0))
  expect tab.texts(css(".warning-text")).first() == "Dov isn’t trained on the loom."
  expect tab.name_of(css(".blamed button")) == "Dov, Monday day: loom"
}

test "a note with no machine left gets a warning, and is blamed on just that square" {
  tab = open_tab("/?roster=3")
  tab.click("On duty")
  tab.click(square(3, 1))
  dov = "Dov is on duty on Monday night, but isn’t available for any machine."
  expect tab.texts(css(".warning-text")) == [dov]
  expect tab.name_of(css(".blamed button")) == "Dov, Monday night: on duty"
  expect tab.attribute(square(3, 1), "aria-invalid") == "true"
  tab.click(square(1, 6))
  expect tab.texts(css(".warning-text"))
    == ["Bram is on duty on Thursday’s day shift, but isn’t available for any machine.", dov]
}

test "a note gets its warning when its last machine is taken, and Undo takes that away" {
  tab = open_tab("/?roster=3")
  tab.click("On duty")
  tab.click(square(3, 8))
  expect tab.count(css(".warning-text")) == 0
  tab.click("Spinner")
  tab.click(square(0, 8))
  expect tab.texts(css(".warning-text"))
    == ["Dov is on duty on Friday’s day shift, but isn’t available for any machine."]
  tab.click("Undo")
  expect tab.count(css(".warning-text")) == 0 and tab.count(css(".blamed")) == 0
}

test "a note that cuts a break short gets only the warning about the break" {
  tab = open_tab("/?roster=3")
  tab.click("On duty")
  tab.click(square(3, 5))
  expect tab.texts(css(".warning-text"))
    == ["Dov needs 1 shift off between Wednesday night and Thursday’s day shift."]
}

test "a note has no machine left if a remark rules out the last one" {
  tab = open_tab("/?roster=5")
  tab.click("On duty")
  tab.click(square(6, 8))
  expect tab.texts(css(".warning-text"))
    == ["Gwen is on duty on Friday’s day shift, but isn’t available for any machine."]
}

test "a note with no machine left is counted when it's past the third warning, and still blamed" {
  tab = open_tab("/")
  for shift in [6, 7, 8] {
    for worker in 0..3 { tab.right_click(square(worker, shift)) }
  }

  // Four shifts have nobody, Ada and Bram have no room, and Bram's note is the seventh warning.
  tab.click(square(2, 5))
  tab.click("On duty")
  tab.click(square(1, 5))
  expect tab.texts(css(".more")) == ["And 4 more."]
  expect tab.name_of(css(".blamed button")) == "Bram, Wednesday night: on duty"
}

test "a hint names two wrong marks, and their labels say so until it's put away" {
  tab = open_tab("/?roster=1")
  for worker in 0..3 {
    for shift in [4, 6] { tab.right_click(square(worker, shift)) }
  }

  expect labels_called_wrong(tab).is_empty()
  tab.click("Hint")
  expect tab.texts(css(".hint-text")) == [
    "2 of your marks are wrong: Bram on Wednesday’s day shift and Bram on Thursday’s day shift.",
  ]
  expect labels_called_wrong(tab)
    == ["Bram, Wednesday day: rest, wrong", "Bram, Thursday day: rest, wrong"]
  expect row(tab, 1) == "-L---.-..xL-L-"
  tab.click("Put the hint away")
  expect labels_called_wrong(tab).is_empty()
}

test "a hint names the first three wrong marks, by worker and then by shift, and counts the rest" {
  tab = open_tab("/?roster=1")
  for (worker, shift) in [(2, 9), (2, 5), (1, 6), (1, 4), (0, 7), (0, 4)] {
    tab.right_click(square(worker, shift))
  }

  tab.click("Hint")
  expect tab.texts(css(".hint-text")) == [
    "5 of your marks are wrong: Ada on Thursday night, Bram on Wednesday’s day shift, Bram on Thursday’s day shift and 2 more.",
  ]
  expect labels_called_wrong(tab) == [
    "Ada, Thursday night: rest, wrong",
    "Bram, Wednesday day: rest, wrong",
    "Bram, Thursday day: rest, wrong",
    "Cleo, Wednesday night: rest, wrong",
    "Cleo, Friday night: rest, wrong",
  ]
  tab.click("Erase")
  for shift in [9, 5] { tab.click(square(2, shift)) }
  tab.click("Hint")
  expect tab.texts(css(".hint-text")) == [
    "3 of your marks are wrong: Ada on Thursday night, Bram on Wednesday’s day shift and Bram on Thursday’s day shift.",
  ]
}

test "wrong marks of every kind are named, and are rubbed out and brought back together" {
  tab = open_tab("/?roster=1")
  for (stamp, worker, shift) in [
    ("Rest", 2, 9), ("On duty", 2, 6), ("On duty", 1, 4), ("Loom", 1, 5), ("Loom", 0, 6),
  ] {
    tab.click(stamp)
    tab.click(square(worker, shift))
  }

  marked = rows(tab)
  tab.click("Hint")
  expect tab.texts(css(".hint-text")) == [
    "4 of your marks are wrong: Ada on Thursday’s day shift, Bram on Wednesday night, Cleo on Thursday’s day shift and 1 more.",
  ]
  expect labels_called_wrong(tab) == [
    "Ada, Thursday day: loom, wrong",
    "Bram, Wednesday night: loom, wrong",
    "Cleo, Thursday day: on duty, wrong",
    "Cleo, Friday night: rest, wrong",
  ]
  tab.click("Rub out")
  expect rows(tab) == ["L--Lxx...x-L--", "-L--*x...xL-L-", "--L-x.....---L"]
  tab.click("Undo")
  expect rows(tab) == marked
}

// The squares of roster 3 whose labels end in ", wrong".
fn squares_called_wrong(tab: BrowserTab) -> List<Text> {
  squares_of_five()
    .filter(it => tab.name_of(square(it.worker, it.shift)).ends_with(", wrong"))
    .map(spoken)
}

fn squares_of_five() -> List<Square> {
  List.filled_by(5 * 14, index => Square { worker: Worker(index / 14), shift: Shift(index % 14) })
}

fn spoken(it: Square) -> Text {
  "{names.person(it.worker)} on {names.shift_phrase(it.shift)}"
}

test "a screen reader is told of just the marks that aren't in the solution, and only by a hint" {
  set_time_limit(120s)
  seed = each(0..23)
  var rng = random.new(seed)
  puzzle = puzzle_of(chapters[2].draft())
  marks = if seed < 3 { right_marks(edit rng, puzzle) } else { careless_marks(edit rng, puzzle) }
  wrong = squares_of_five()
    .filter(
      it => puzzle.ink.holds(it) is :blank and match marks.holds(it) {
        :blank => false
        :rest => puzzle.solution.holds(it) is :runs(_)
        :duty => puzzle.solution.holds(it) is not :runs(_)
        machine => puzzle.solution.holds(it) != machine
      }
    )
    .map(spoken)

  saved = progress_text(puzzle.mill.workers().map(worker => marks.row_text(worker)))
  tab = blank_tab_with("mill/3", saved)
  tab.visit("/?roster=3")
  expect squares_called_wrong(tab).is_empty()
  tab.click("Hint")
  expect squares_called_wrong(tab) == wrong
  said = tab.texts(css("[role=status] .hint-text"))[0]
  count = "{wrong.size} of your marks are wrong"
  match wrong {
    [] => expect not said.contains("wrong")
    [a] => expect said == "The mark for {a} is wrong."
    [a, b] => expect said == "{count}: {a} and {b}."
    [a, b, c] => expect said == "{count}: {a}, {b} and {c}."
    [a, b, c, ..] => expect said == "{count}: {a}, {b}, {c} and {wrong.size - 3} more."
  }

  match rng.below(4) {
    0 => tab.click("Put the hint away")
    1 => tab.click("Roll call for Monday day")
    2 => tab.right_click(square(4, 0))
    else => tab.reload()
  }

  expect squares_called_wrong(tab).is_empty()
}
