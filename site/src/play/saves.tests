import test_tabs { css, open_tab }
import ../reading { row, square }

with test_tabs

test "each roster keeps its own marks, and a later visit goes on with the last one" {
  tab = open_tab("/?roster=1")
  tab.click(square(1, 4))
  tab.visit("/?roster=2")
  expect row(tab, 1) == "...x--L---...." and tab.is_disabled("Undo")
  tab.right_click(square(1, 0))
  tab.visit("/")
  expect tab.address() == "/?roster=2" and row(tab, 1) == "-..x--L---...."
  tab.visit("/?roster=1")
  expect row(tab, 1) == "-L--Lx...xL-L-"
}

test "what's undone stays undone, and hints stay counted, after a reload" {
  tab = open_tab("/")
  for key in ["h", "h", "h", "h", "ctrl+z"] { tab.press(key) }
  tab.reload()
  expect tab.texts(css(".progress b")) == ["9 of 14 places filled."]
  for _ in 0..8 { tab.press("h") }
  expect tab.texts(css(".verdict"))[0].ends_with("with 6 hints.")
}

test "two tabs share a roster, and neither undoes the other's work" {
  (one, other) = (open_tab("/?roster=1"), open_tab("/?roster=1"))
  one.click(square(1, 4))
  one.click("Hint")
  other.click(square(1, 6))
  expect row(one, 1) == "-L--LxLx.xL-L-" and row(other, 1) == row(one, 1)
  expect one.is_disabled("Undo") and one.count(css(".hint-text")) == 0
}

test "a tab on another roster leaves this one's undo alone" {
  (one, other) = (open_tab("/?roster=1"), open_tab("/?roster=2"))
  one.click(square(1, 4))
  other.click(square(2, 0))
  one.click("Undo")
  other.reload()
  expect row(one, 1) == "-L--.....xL-L-" and row(other, 2).starts_with("L")
}

test "saved marks that have been tampered with can't cover ink or break the page" {
  tab = open_tab("/?roster=1")
  tab.store(:local, "mill", `{"rosters":{"1":{"rows":["BBBB..B......."]},"2":{"rows":["?"]}}}`)
  tab.reload()
  expect row(tab, 0).starts_with("L--LxxB")
  expect tab.texts(css(".warning-text")).first() == "Ada isn’t trained on the boiler."
  tab.visit("/?roster=2")
  expect tab.is_disabled("Start again")
}

test "the game goes on when the browser can't save" {
  tab = open_tab("/?roster=1")
  tab.set_storage_full(true)
  for _ in 0..10 { tab.press("h") }
  expect tab.count(css(".verdict")) == 1
}

test "what's redone is saved too" {
  tab = open_tab("/")
  tab.click(square(1, 4))
  tab.click("Undo")
  tab.click("Redo")
  tab.reload()
  expect row(tab, 1) == "-L--Lx...xL-L-"
}

test "marks that an earlier visit saved come back, each as the mark that it was" {
  tab = open_tab("/?roster=1")
  tab.store(
    :local,
    "mill",
    `{"last_opened":"8","rosters":{"8":{"rows":["L.S.....V.B.*-"]},"2":{"was_mended":true}}}`,
  )
  tab.visit("/")
  expect tab.address() == "/?roster=8" and tab.texts(css("nav .mended")) == ["2"]
  expect row(tab, 0) == "LxSxxLxxVxBx*-"
}

test "a tab that slept through another's marks adds its stamp to them" {
  tab = open_tab("/?roster=1")
  tab.store(
    :local,
    "mill",
    `{"rosters":{"1":{"rows":["..............","....L.L......."]}}}`,
    is_heard: false,
  )
  tab.click(square(2, 9))
  shown = [row(tab, 1), row(tab, 2)]
  tab.reload()
  expect [row(tab, 1), row(tab, 2)] == ["-L--LxLx.xL-L-", "--L-x..xxL---L"]
  expect shown == [row(tab, 1), row(tab, 2)]
}
