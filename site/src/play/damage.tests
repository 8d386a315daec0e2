// What happens when a save goes bad. old_save.tests has what only happens to the old save.
import json
import random
import test_tabs { BrowserTab, css, open_blank_tab, open_tab, wait }
import ../playing { finish_by_hand, finish_by_hints, open_roster }
import ../reading { places, row, square, toasts, verdict }
import ../rules/mill { Worker }
import ../rules/sheet { Sheet }
import ../storing {
  all_lost, blank_tab_with, cut_short, damage, junk, lost, mended_loom, old_save_of_three,
  old_save_text, progress_text, stored_text, tab_with_loom_under, unsaved,
}
import ./saved_progress { Progress }

with test_tabs

// Leaves the tab on roster 2, with a rest there and the loom on roster 1 turned into a `?`.
fn tab_with_first_roster_damaged() -> BrowserTab {
  tab = open_tab("/?roster=1")
  tab.click(square(1, 4))
  tab.visit("/?roster=2")
  tab.right_click(square(1, 0))
  damage(tab, "....L", "....?")
  tab
}

fn tab_after_playing_three() -> BrowserTab {
  tab = open_blank_tab()
  open_roster(tab, "daily-2027-01-11")
  finish_by_hints(tab)
  open_roster(tab, "1")
  tab.click(square(1, 4))
  open_roster(tab, "2")
  tab.click("Hint")
  tab
}

// Rosters 1 to 3 have each been mended once, and now have a rest in Bram's row at these shifts.
const rested = [4, 0, 2]

fn played(roster: Int) -> Text {
  var marks = Sheet {}
  marks.set(1, rested[roster - 1], :rest)
  marked = List.filled_by(roster + 2, worker => marks.row_text(Worker(worker)))
  progress_text(marked, hints_asked: 100 * roster, was_mended: true)
}

fn tab_with_three_played() -> BrowserTab {
  rosters = [1, 2, 3].map(roster => ("{roster}", played(roster)))
  blank_tab_with("mill", old_save_text(rosters, last_opened: "3"))
}

// Puts junk in place of one value, a few characters or all of the text.
fn spoiled(edit rng: random.Rng, text: Str) -> Text {
  filler = junk[rng.below(junk.size)]
  at = rng.below(text.size)
  match rng.below(4) {
    0 => filler
    1 => text.replace(["true", "00", `".............."`][rng.below(3)], filler)
    else => text[..at] + filler + text[min(at + rng.below(4), text.size)..]
  }
}

test "saved marks that have been tampered with can't cover ink or break the page" {
  tab = open_tab("/?roster=1")
  tab.store(:local, "mill", old_save_text([
    ("1", progress_text(["BBBB..B......."])),
    ("2", progress_text(["?"])),
  ]))
  tab.reload()
  expect row(tab, 0).starts_with("L--LxxB")
  expect tab.texts(css(".warning-text")).first() == "Ada isn’t trained on the boiler."
  tab.visit("/?roster=2")
  expect tab.is_disabled("Start again")
}

test "a save that can't be read gets a notice, and play and saving go on" {
  (key, notice) = each(("mill", all_lost), ("mill/1", lost))
  tab = tab_with_loom_under(key)
  expect toasts(tab).is_empty()
  cut_short(tab, key, is_heard: each(false, true))
  tab.reload()
  expect toasts(tab) == [notice] and places(tab) == "8 of 14 places filled."
  tab.click(square(1, 4))
  tab.reload()
  expect toasts(tab).is_empty() and places(tab) == "9 of 14 places filled."
}

test "marks that can't be read get a notice on their own roster, until there's a new one" {
  tab = tab_with_first_roster_damaged()
  tab.reload()
  expect toasts(tab).is_empty() and row(tab, 1) == "-..x--L---...."
  tab.visit("/?roster=1")
  expect toasts(tab) == [lost]
    and row(tab, 1) == "-L--.....xL-L-"
    and tab.is_disabled("Start again")
  tab.click(square(1, 6))
  tab.reload()
  expect toasts(tab).is_empty() and row(tab, 1) == "-L--.xLx.xL-L-"
}

test "a roster whose marks can't be read keeps its badge and its hints, and a hint keeps the notice" {
  tab = blank_tab_with("mill/1", mended_loom(3).replace("L", "?"))
  tab.visit("/?roster=1")
  expect places(tab) == "8 of 14 places filled." and tab.texts(css("nav .mended")) == ["1"]
  expect toasts(tab) == [lost]
  tab.click("Hint")
  tab.reload()
  expect toasts(tab) == [lost]
  finish_by_hand(tab, 1)
  expect verdict(tab) == "You mended it with 4 hints."
  tab.reload()
  expect toasts(tab).is_empty()
}

test "a hint is counted on a roster whose progress can't be read at all, and keeps the notice" {
  bad = `{"hints_asked":-1}`
  (key, text) = each(("mill/1", bad), ("mill", old_save_text([("1", bad)])))
  tab = blank_tab_with(key, text)
  tab.visit("/?roster=1")
  tab.click("Hint")
  expect tab.stored(:local, "mill/1") == progress_text(["?"], hints_asked: 1, was_mended: false)
  tab.reload()
  expect toasts(tab) == [lost]
}

test "a bad value gets its notice at any address that leads to its roster, and at no other" {
  (address, count) = each(("/", 1), ("/?roster=99", 1), ("/?roster=small-1", 0))
  tab = blank_tab_with("mill", `{"rosters":{"1":{"rows":7}}}`)
  tab.visit(address)
  wait(1s)
  expect toasts(tab).count(text => text == lost) == count and not toasts(tab).has(all_lost)
}

test "the notice stays until it's dismissed, or another roster is opened" {
  tab = tab_with_first_roster_damaged()
  tab.click("1. A Ring of Tea")
  wait(1m)
  expect toasts(tab) == [lost]
  tab.back()
  expect toasts(tab).is_empty()
  tab.forward()
  tab.click("OK")
  expect toasts(tab).is_empty()
}

test "each roster whose marks can't be read gets its own notice" {
  bad = progress_text(["?"])
  tab = blank_tab_with("mill", old_save_text([("1", bad), ("2", bad)]))
  tab.visit("/?roster=1")
  tab.click("2. Round the Corner")
  expect toasts(tab) == [lost]
}

test "another tab's saves don't bring the notice back, or put away a hint on the blank roster" {
  other = tab_with_first_roster_damaged()
  tab = open_tab("/?roster=1")
  tab.click("OK")
  tab.click("Hint")
  other.right_click(square(1, 1))
  expect toasts(tab).is_empty() and tab.count(css(".hint-text")) == 1
}

test "an open page mends a save that goes bad, and gives no notice since nothing starts blank" {
  key = each("mill", "mill/1")
  tab = tab_with_loom_under(key)
  cut_short(tab, key, is_heard: each(false, true))
  tab.click(each(square(2, 9), "Hint", "2. Round the Corner"))
  expect toasts(tab).is_empty()
  tab.visit("/?roster=1")
  expect toasts(tab).is_empty() and row(tab, 1) == "-L--Lx...xL-L-"
}

test "marks that go bad on the open roster don't vanish without a word" {
  tab = open_tab("/?roster=1")
  tab.click(square(1, 4))
  damage(tab, "....L", "....?", is_heard: each(false, true))
  tab.click(square(1, 6))
  expect toasts(tab) == [lost] and row(tab, 1) == "-L--.xLx.xL-L-"
}

test "damage that a tab slept through gets a notice only on the roster that's damaged" {
  tab = open_tab("/?roster=1")
  tab.click(square(1, 4))
  roster = each(1, 2)
  tab.store(:local, "mill/{roster}", each(`{"rows":["?"]}`, `{"hints_asked":-1}`), is_heard: false)
  tab.click("2. Round the Corner")
  expect toasts(tab) == if roster == 2 { [lost] } else { [] }
}

test "if a save can be neither read nor replaced, marks still last until the page is closed" {
  (key, notice) = each(("mill", all_lost), ("mill/1", lost))
  tab = tab_with_loom_under(key)
  cut_short(tab, key)
  tab.set_storage_full(true)
  tab.reload()
  expect toasts(tab) == [unsaved, notice]
  tab.click(square(1, 4))
  tab.click("2. Round the Corner")
  tab.back()
  expect toasts(tab) == [unsaved] and row(tab, 1) == "-L--Lx...xL-L-"
}

test "a bad count of hints costs only its own roster, whichever page saved it" {
  set_time_limit(120s)
  tab = if each(true, false) {
    blank_tab_with("mill", old_save_of_three)
  } else {
    tab_after_playing_three()
  }

  damage(tab, `"hints_asked":1,`, `"hints_asked":-1,`)
  open_roster(tab, "1")
  expect places(tab) == "9 of 14 places filled." and toasts(tab).is_empty()
  for _ in 0..2 { tab.click(square(1, 4)) }
  open_roster(tab, "daily-2027-01-11")
  expect verdict(tab) == "You mended it with 25 hints." and toasts(tab).is_empty()
  open_roster(tab, "2")
  expect places(tab) == "6 of 14 places filled." and toasts(tab) == [lost]
}

test "whatever damages one roster's progress, the others keep all of theirs and get no notice" {
  set_time_limit(240s)
  var rng = random.new(each(0..40))
  tab = tab_with_three_played()
  var order: List<Int> = [1, 2, 3]

  // Rubbing out a rest and making it again has this page save the roster.
  for roster in order.filter(_ => rng.chance(0.5)) {
    open_roster(tab, "{roster}")
    for _ in 0..2 { tab.right_click(square(1, rested[roster - 1])) }
  }

  open_roster(tab, "4")
  victim = 1 + rng.below(3)
  bad = spoiled(edit rng, played(victim))
  for key in tab.stored_keys(:local) {
    tab.store(:local, key, stored_text(tab, key).replace(played(victim), bad))
  }

  rng.shuffle(edit order)
  for roster in order {
    open_roster(tab, "{roster}")
    has_rest = row(tab, 1)[rested[roster - 1]] == '-'
    if roster != victim {
      expect has_rest and toasts(tab).is_empty() and tab.count(css(".mended[aria-current]")) == 1
      hints = 100 * roster + finish_by_hints(tab) / 2
      expect verdict(tab) == "You mended it with {hints} hints."
    } else if json.try_decode<Progress>(bad) is none {
      // Junk after the last of its values may leave it whole.
      expect toasts(tab) == if has_rest { [] } else { [lost] }
    }
  }
}

test "this page's own record of the last roster costs no marks if it's bad" {
  tab = tab_with_loom_under("mill/1")
  tab.store(:local, "mill-last", each("", "99", `{`))
  tab.visit("/")
  expect places(tab) == "9 of 14 places filled." and toasts(tab).is_empty()
}
