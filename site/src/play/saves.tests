// What's saved, and what happens when it can't be. See also tabs.tests and damage.tests.
import test_tabs { css, open_tab, wait }
import ../playing { finish_by_hand, finish_by_hints, open_roster }
import ../reading { heading, places, row, rows, square, toasts, verdict }
import ../storing { blank_tab_with, mended_loom, unsaved }

with test_tabs

test "each roster keeps its own marks, and a later visit goes on with the last one" {
  tab = open_tab("/?roster=1")
  tab.click(square(1, 4))
  tab.visit("/?roster=2")
  expect row(tab, 1) == "...x--L---...." and tab.is_disabled("Undo")
  tab.right_click(square(1, 0))
  tab.visit("/")
  expect tab.address() == "/?roster=2" and row(tab, 1) == "-..x--L---...."
  tab.visit("/?roster=1")
  expect row(tab, 1) == "-L--Lx...xL-L-"
}

test "rosters that differ only in their grade keep their own marks" {
  set_time_limit(120s)
  tab = open_tab("/?roster=small-foreman-1")
  wait(1s)
  for _ in 0..2 { tab.press("h") }
  marked = rows(tab)
  for other in ["small-1", "small-journeyman-1"] {
    open_roster(tab, "{other}")
    expect tab.is_disabled("Start again")
  }

  open_roster(tab, "small-foreman-1")
  tab.visit("/")
  wait(1s)
  expect tab.address() == "/?roster=small-foreman-1" and tab.is_enabled("Start again")
  expect rows(tab) == marked
}

test "an address with leading zeros is the same roster, with the same marks" {
  tab = open_tab("/?roster=01")
  expect heading(tab) == "Roster 1 of 8"
  tab.click(square(1, 4))
  tab.visit("/?roster=1")
  expect places(tab) == "9 of 14 places filled."

  open_roster(tab, "small-001")
  expect heading(tab) == "Fresh roster no. 1" and places(tab) == "8 of 28 places filled."
  tab.right_click(square(0, 0))
  open_roster(tab, "small-1")
  expect row(tab, 0).starts_with("-")
}

test "what's undone stays undone, and hints stay counted, after a reload" {
  tab = open_tab("/")
  for key in ["h", "h", "h", "h", "ctrl+z"] { tab.press(key) }
  tab.reload()
  expect places(tab) == "9 of 14 places filled."
  expect finish_by_hints(tab) == 8 and verdict(tab) == "You mended it with 6 hints."
}

test "what's redone is saved too" {
  tab = open_tab("/")
  tab.click(square(1, 4))
  tab.click("Undo")
  tab.click("Redo")
  tab.reload()
  expect row(tab, 1) == "-L--Lx...xL-L-"
}

test "a count of hints that can go no higher stays there, and hints still show" {
  tab = blank_tab_with("mill/1", mended_loom(4294967295))
  tab.visit("/?roster=1")
  tab.click("Hint")
  expect tab.count(css(".hint-text")) == 1
  finish_by_hand(tab, 1)
  expect verdict(tab) == "You mended it with 4,294,967,295 hints." and toasts(tab).is_empty()
}

test "the game goes on when the browser can't save" {
  tab = open_tab("/?roster=1")
  tab.set_storage_full(true)
  expect finish_by_hints(tab) == 10
}

test "marks that couldn't be saved get a notice, which goes once they have been" {
  tab = open_tab("/?roster=1")
  tab.set_storage_full(true)
  tab.click(square(1, 4))
  expect toasts(tab) == [unsaved]
  tab.click("OK")
  expect toasts(tab).is_empty()
  tab.right_click(square(0, 8))
  expect toasts(tab) == [unsaved]
  tab.set_storage_full(false)
  tab.click(each(square(2, 9), "Hint", "2. Round the Corner"))
  expect toasts(tab).is_empty()
  tab.visit("/?roster=1")
  expect row(tab, 1) == "-L--Lx...xL-L-"
}
