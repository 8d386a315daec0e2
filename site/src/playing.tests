// Helpers with which page tests do what takes a player several steps.
import test_tabs { BrowserTab, css, wait }
import ./puzzles/chapters { chapters }
import ./puzzles/players { puzzle_of }
import ./reading { is_finished, row, square }
import ./rules/week { shifts }

// Loads the page, and waits for the roster to be made.
pub fn open_roster(tab: BrowserTab, code: Str) {
  tab.visit("/?roster={code}")
  wait(1s)
}

// The question's button has the same name as the toolbar's.
pub fn go_ahead(tab: BrowserTab) { tab.click(css("dialog button", text: "Start again")) }

pub fn start_again(tab: BrowserTab) {
  tab.click("Start again")
  go_ahead(tab)
}

// Presses H until the roster is finished, and returns the number of presses. One press shows a hint
// and the next follows it, so a blank roster 1 takes ten.
pub fn finish_by_hints(tab: BrowserTab, after_press: fn() = do_nothing) -> ignorable Int {
  var presses = 0
  while not is_finished(tab) {
    tab.press("h")
    presses += 1
    after_press()
  }

  presses
}

pub fn do_nothing() {}

// Stamps whatever machines this roster of the book still lacks.
pub fn finish_by_hand(tab: BrowserTab, roster: Int) {
  puzzle = puzzle_of(chapters[roster - 1].draft())
  for worker in puzzle.mill.workers() {
    shown = row(tab, worker)
    for shift in shifts {
      if puzzle.solution.at(worker, shift) is :runs(machine)
          and Char(shown[shift]) != machine.letter {
        tab.press("{Int(machine) + 1}")
        tab.click(square(worker, shift))
      }
    }
  }
}
