import random
import test_tabs { BrowserTab, css, open_tab }
import ../reading { row, square, start_again }
import ../rules/mill { Worker }
import ../rules/week { Shift }

with test_tabs

test "each roster keeps its own marks, and a later visit goes on with the last one" {
  tab = open_tab("/?roster=1")
  tab.click(square(1, 4))
  tab.visit("/?roster=2")
  expect row(tab, 1) == "...x--L---...." and tab.is_disabled("Undo")
  tab.right_click(square(1, 0))
  tab.visit("/")
  expect tab.address() == "/?roster=2" and row(tab, 1) == "-..x--L---...."
  tab.visit("/?roster=1")
  expect row(tab, 1) == "-L--Lx...xL-L-"
}

test "what's undone stays undone, and hints stay counted, after a reload" {
  tab = open_tab("/")
  for key in ["h", "h", "h", "h", "ctrl+z"] { tab.press(key) }
  tab.reload()
  expect tab.texts(css(".progress b")) == ["9 of 14 places filled."]
  for _ in 0..8 { tab.press("h") }
  expect tab.texts(css(".verdict"))[0].ends_with("with 6 hints.")
}

test "two tabs share a roster, and neither undoes the other's work" {
  (one, other) = (open_tab("/?roster=1"), open_tab("/?roster=1"))
  one.click(square(1, 4))
  one.click("Hint")
  other.click(square(1, 6))
  expect row(one, 1) == "-L--LxLx.xL-L-" and row(other, 1) == row(one, 1)
  expect one.is_disabled("Undo") and one.count(css(".hint-text")) == 0
}

test "a tab on another roster leaves this one's undo alone" {
  (one, other) = (open_tab("/?roster=1"), open_tab("/?roster=2"))
  one.click(square(1, 4))
  other.click(square(2, 0))
  one.click("Undo")
  other.reload()
  expect row(one, 1) == "-L--.....xL-L-" and row(other, 2).starts_with("L")
}

test "saved marks that have been tampered with can't cover ink or break the page" {
  tab = open_tab("/?roster=1")
  tab.store(:local, "mill", `{"rosters":{"1":{"rows":["BBBB..B......."]},"2":{"rows":["?"]}}}`)
  tab.reload()
  expect row(tab, 0).starts_with("L--LxxB")
  expect tab.texts(css(".warning-text")).first() == "Ada isn’t trained on the boiler."
  tab.visit("/?roster=2")
  expect tab.is_disabled("Start again")
}

test "the game goes on when the browser can't save" {
  tab = open_tab("/?roster=1")
  tab.set_storage_full(true)
  for _ in 0..10 { tab.press("h") }
  expect tab.count(css(".verdict")) == 1
}

test "what's redone is saved too" {
  tab = open_tab("/")
  tab.click(square(1, 4))
  tab.click("Undo")
  tab.click("Redo")
  tab.reload()
  expect row(tab, 1) == "-L--Lx...xL-L-"
}

test "marks that an earlier visit saved come back, each as the mark that it was" {
  tab = open_tab("/?roster=1")
  tab.store(
    :local,
    "mill",
    `{"last_opened":"8","rosters":{"8":{"rows":["L.S.....V.B.*-"]},"2":{"was_mended":true}}}`,
  )
  tab.visit("/")
  expect tab.address() == "/?roster=8" and tab.texts(css("nav .mended")) == ["2"]
  expect row(tab, 0) == "LxSxxLxxVxBx*-"
}

test "a tab that slept through another's marks adds its stamp to them" {
  tab = open_tab("/?roster=1")
  tab.store(
    :local,
    "mill",
    `{"rosters":{"1":{"rows":["..............","....L.L......."]}}}`,
    is_heard: false,
  )
  tab.click(square(2, 9))
  shown = [row(tab, 1), row(tab, 2)]
  tab.reload()
  expect [row(tab, 1), row(tab, 2)] == ["-L--LxLx.xL-L-", "--L-x..xxL---L"]
  expect shown == [row(tab, 1), row(tab, 2)]
}

type Press = stamp | hint | undo | redo_and_undo | start_again_and_undo

// What another tab does just before a press, and whether this one hears of it.
type Elsewhere = nothing | heard_stamp | missed_stamp

fn press(tab: BrowserTab, what: Press) {
  match what {
    :stamp => tab.right_click(square(0, 8))
    :hint => tab.press("h")
    :undo => tab.press("ctrl+z")
    :redo_and_undo => for key in ["ctrl+shift+z", "ctrl+z"] { tab.press(key) }
    :start_again_and_undo => if tab.is_enabled("Start again") {
      start_again(tab)
      tab.press("ctrl+z")
    }
  }
}

fn saved_marks(tab: BrowserTab) -> Sheet {
  saved = json.decode<Saved>(tab.stored(:local, "mill") else panic("opening a roster saves"))
  Sheet.parse((saved.rosters.get("1") else Progress {}).rows) else panic("the rows are damaged")
}

fn save_elsewhere(tab: BrowserTab, sheet: Sheet, is_heard: Bool) {
  rows = json.encode([sheet.row_text(0), sheet.row_text(1), sheet.row_text(2)].list())
  tab.store(:local, "mill", `{"rosters":{"1":{"rows":` + rows + `}}}`, is_heard: is_heard)
}

test "no press loses another tab's marks, and what shows is what's saved" {
  set_time_limit(120s)
  var rng = random.new(each(0..30))

  // These rests are all right, so no hint rubs one out.
  rests: List<(Worker, Shift)> = [(0, 6), (1, 5), (1, 7), (2, 6), (2, 7), (2, 8)]
  var theirs = List<(Worker, Shift)>()

  // There's something to undo and something to redo from the start.
  tab = open_tab("/?roster=1")
  for shift in [4, 6] { tab.click(square(1, shift)) }
  tab.click("Undo")
  for rest in rests {
    elsewhere = Elsewhere.all[rng.below(Elsewhere.all.size)]
    if elsewhere is not :nothing {
      var sheet = saved_marks(tab)
      sheet.set(rest.0, rest.1, :rest)
      save_elsewhere(tab, sheet, elsewhere is :heard_stamp)
      theirs.push(rest)
    }

    press(tab, Press.all[rng.below(Press.all.size)])
    expect theirs.all(((worker, shift)) => saved_marks(tab).at(worker, shift) is :rest)
  }

  press(tab, :stamp)
  shown = [0, 1, 2].map(worker => row(tab, worker))
  tab.reload()
  expect shown == [0, 1, 2].map(worker => row(tab, worker))
}
