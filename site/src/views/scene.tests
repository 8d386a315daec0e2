import test_tabs { BrowserTab, css, open_blank_tab, open_tab, wait }
import ../playing { finish_by_hints }
import ../reading { is_finished, square }

with test_tabs

fn ring(tab: BrowserTab, machine: Str) -> Text {
  buckets = tab.texts(css(".bucket[data-machine={machine}]"))
  buckets.map(initial => if initial == "" { "." } else { initial }).join("")
}

test "each ring of the wheel has the initials of one machine's workers, in the week's order" {
  tab = open_tab("/?roster=3")
  expect ring(tab, "loom") == ".CACB.EC...BA." and ring(tab, "spinner") == "AB...CD..C.CDC"
  tab.click(square(4, 0))
  tab.click(square(4, 3))
  expect ring(tab, "loom") == "ECA!B.EC...BA."
}

test "a window is lit for each shift that has one worker on every machine" {
  tab = open_tab("/?roster=3")
  expect tab.count(css(".window")) == 14 and tab.count(css(".window.lit")) == 4
  tab.click(square(4, 0))
  expect tab.count(css(".window.lit")) == 5
  expect tab.texts(css("figcaption b")) == ["Monday day"]
  expect tab.texts(css(".operator")) == ["loom: Edie", "spinner: Ada"]
}

test "a mended mill runs on from Sunday night into Monday, and stops if the roster is undone" {
  tab = open_tab("/")
  finish_by_hints(tab)
  wait(1s + 2400ms * 13)
  expect tab.texts(css("figcaption b")) == ["Sunday night"]
    and tab.texts(css(".operator")) == ["loom: Cleo"]
  wait(2400ms)
  expect tab.texts(css("figcaption b")) == ["Monday day"]
    and tab.texts(css(".operator")) == ["loom: Ada"]
  expect tab.count(css(".cell.now")) == 3 and tab.count(css(".wheel.turning")) == 1
  tab.click("Undo")
  wait(5s)
  expect tab.count(css(".cell.now")) == 0 and tab.count(css(".wheel.turning")) == 0
}

test "the wheel keeps still for someone who has asked for less motion" {
  tab = open_blank_tab()
  tab.set_reduced_motion(true)
  tab.visit("/")
  finish_by_hints(tab)
  wait(5s)
  expect is_finished(tab) and tab.count(css(".wheel.turning")) == 0
}

fn coordinate(tab: BrowserTab, shift: Int, axis: Str) -> F64 {
  letter = css(".bucket:nth-child({shift + 1} of .bucket) text")
  tab.attribute(letter, axis)?.to_float() else panic("the initial has no position")
}

test "the week goes clockwise from the top, so its two ends meet there" {
  tab = open_tab("/")
  (monday, sunday) = (coordinate(tab, 0, "x"), coordinate(tab, 13, "x"))
  expect monday > 0.0 and (monday + sunday).abs() < 0.01 and coordinate(tab, 0, "y") < -80.0
  expect coordinate(tab, 3, "x") > 80.0 and coordinate(tab, 3, "y").abs() < 0.01
}
