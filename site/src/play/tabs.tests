// What happens when several tabs are open at once.
import json
import random
import test_tabs { BrowserTab, css, open_blank_tab, open_tab }
import ../playing { finish_by_hints, start_again }
import ../reading { on_show, row, rows, square }
import ../rules/mill { Worker }
import ../rules/sheet { Sheet }
import ../rules/week { Shift }
import ../storing {
  all_stored, blank_row, old_save_of_one, old_save_of_three, old_save_text, progress_text,
  stored_text,
}
import ./saved_progress { Progress }

with test_tabs

type Press = stamp | hint | undo | redo_and_undo | start_again_and_undo

fn press(tab: BrowserTab, what: Press) {
  match what {
    :stamp => tab.right_click(square(0, 8))
    :hint => tab.press("h")
    :undo => tab.press("ctrl+z")
    :redo_and_undo => for key in ["ctrl+shift+z", "ctrl+z"] { tab.press(key) }
    :start_again_and_undo => if tab.is_enabled("Start again") {
      start_again(tab)
      tab.press("ctrl+z")
    }
  }
}

// What another tab does just before a press, and whether this one hears of it.
type Elsewhere = nothing | heard_stamp | missed_stamp

fn saved_marks(tab: BrowserTab) -> Sheet {
  Sheet.parse(json.decode<Progress>(stored_text(tab, "mill/1")).rows)
    else panic("the rows are damaged")
}

fn save_elsewhere(tab: BrowserTab, sheet: Sheet, is_heard: Bool) {
  text = progress_text([sheet.row_text(0), sheet.row_text(1), sheet.row_text(2)])
  tab.store(:local, "mill/1", text, is_heard: is_heard)
}

// Has `tab` hear of the writes that turned `before` into `after`.
fn deliver(tab: BrowserTab, before: Map<Text, Text>, after: Map<Text, Text>) {
  for key in Set.of(before.keys() + after.keys()) {
    if before.get(key) != after.get(key) { tab.store(:local, key, after.get(key)) }
  }
}

fn expect_alike(one: BrowserTab, other: BrowserTab) {
  expect on_show(one) == on_show(other)
  for button in ["Undo", "Redo"] { expect one.is_enabled(button) == other.is_enabled(button) }
}

test "two tabs share a roster, and neither undoes the other's work" {
  (one, other) = (open_tab("/?roster=1"), open_tab("/?roster=1"))
  one.click(square(1, 4))
  one.click("Hint")
  other.click(square(1, 6))
  expect row(one, 1) == "-L--LxLx.xL-L-" and row(other, 1) == row(one, 1)
  expect one.is_disabled("Undo") and one.count(css(".hint-text")) == 0
}

test "a tab on another roster leaves this one's undo alone" {
  (one, other) = (open_tab("/?roster=1"), open_tab("/?roster=2"))
  one.click(square(1, 4))
  other.click(square(2, 0))
  one.click("Undo")
  other.reload()
  expect row(one, 1) == "-L--.....xL-L-" and row(other, 2).starts_with("L")
}

test "a roster that's mended in one tab gets its badge in another" {
  (one, other) = (open_tab("/?roster=1"), open_tab("/?roster=2"))
  finish_by_hints(one)
  expect other.texts(css("nav .mended")) == ["1"]
}

test "a tab that slept through another's marks adds its stamp to them" {
  tab = open_tab("/?roster=1")
  theirs = progress_text([blank_row, "....L.L......."])
  (key, text) = each(("mill/1", theirs), ("mill", old_save_text([("1", theirs)])))
  tab.store(:local, key, text, is_heard: false)
  tab.click(square(2, 9))
  shown = [row(tab, 1), row(tab, 2)]
  tab.reload()
  expect [row(tab, 1), row(tab, 2)] == ["-L--LxLx.xL-L-", "--L-x..xxL---L"]
  expect shown == [row(tab, 1), row(tab, 2)]
}

test "no press loses another tab's marks, and what shows is what's saved" {
  set_time_limit(120s)
  var rng = random.new(each(0..30))

  // These rests are all right, so no hint rubs one out.
  rests: List<(Worker, Shift)> = [(0, 6), (1, 5), (1, 7), (2, 6), (2, 7), (2, 8)]
  var theirs = List<(Worker, Shift)>()

  // There's something to undo and something to redo from the start.
  tab = open_tab("/?roster=1")
  for shift in [4, 6] { tab.click(square(1, shift)) }
  tab.click("Undo")
  for rest in rests {
    elsewhere = Elsewhere.all[rng.below(Elsewhere.all.size)]
    if elsewhere is not :nothing {
      var sheet = saved_marks(tab)
      sheet.set(rest.0, rest.1, :rest)
      save_elsewhere(tab, sheet, elsewhere is :heard_stamp)
      theirs.push(rest)
    }

    press(tab, Press.all[rng.below(Press.all.size)])
    expect theirs.all(((worker, shift)) => saved_marks(tab).at(worker, shift) is :rest)
  }

  press(tab, :stamp)
  shown = rows(tab)
  tab.reload()
  expect shown == rows(tab)
}

// Real tabs each have a copy of the storage, and hear of each other's writes a moment later. Here
// they're in different browsers, so that the test can have both act before either has heard.
test "whatever a tab does on other rosters at the same instant, this one goes as if it were alone" {
  set_time_limit(240s)
  var rng = random.new(each(0..16))
  earlier = [none, some(old_save_of_one), some(old_save_of_three)][rng.below(3)]
  [one, other, alone] = ["one", "other", "alone"].map(name => open_blank_tab(browser: name))
    else panic("there are three")
  for tab in [one, other, alone] {
    tab.store(:local, "mill", earlier)
    tab.visit("/?roster=1")
  }

  other.visit("/?roster=2")
  for _ in 0..6 {
    before = (all_stored(one), all_stored(other))
    here = Press.all[rng.below(Press.all.size)]
    for tab in [one, alone] { press(tab, here) }
    match rng.below(3) {
      0 => other.visit("/?roster={2 + rng.below(2)}")
      1 => other.right_click(square(1, 0))
      else => press(other, Press.all[rng.below(Press.all.size)])
    }

    // The other tab's writes land last.
    after = (all_stored(one), all_stored(other))
    deliver(other, before.0, after.0)
    for tab in [one, other] { deliver(tab, before.1, after.1) }
    expect_alike(one, alone)
  }

  // The verdict has the count of hints.
  for tab in [one, alone] { tab.reload() }
  expect_alike(one, alone)
  for tab in [one, alone] { finish_by_hints(tab) }
  expect_alike(one, alone)
}
