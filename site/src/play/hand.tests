import test_tabs { css, open_tab }
import ../playing { start_again }
import ../reading { row, square }

with test_tabs

test "a stamp goes on with one click and off with another, and its break wraps round the week" {
  tab = open_tab("/?roster=2")
  expect row(tab, 3) == "....-----Lxxx."
  tab.click(square(3, 0))
  expect row(tab, 3) == "Lxxx-----Lxxxx"
  expect tab.texts(css(".tally b"))[3] == "2/3"
  tab.click(square(3, 0))
  expect row(tab, 3) == "....-----Lxxx."
}

test "each stamp makes its own mark, and can be picked up by its key" {
  tab = open_tab("/?roster=3")
  tab.click("Spinner")
  tab.click(square(3, 0))
  tab.press("d")
  tab.click(square(3, 2))
  tab.press("r")
  tab.click(square(3, 4))
  expect row(tab, 3) == "Sx*x-xSx...xSx"
  expect tab.texts(css("[aria-pressed=true]")) == ["Rest"]
  tab.click("Erase")
  tab.click(square(3, 2))
  tab.right_click(square(3, 9))
  expect row(tab, 3) == "Sx..-xSx.-.xSx"
}

test "a machine that this mill lacks can't be picked up, or carried in from another roster" {
  tab = open_tab("/?roster=8")
  tab.press("4")
  expect tab.texts(css("[aria-pressed=true]")) == ["Boiler"]
  tab.visit("/?roster=1")
  tab.press("2")
  expect tab.texts(css("[aria-pressed=true]")) == ["Loom"]
}

test "ink can't be stamped over or rubbed out" {
  tab = open_tab("/")
  tab.click("Rest")
  tab.press_in(square(0, 0), "enter")
  tab.press("backspace")
  expect row(tab, 0).starts_with("L--L") and tab.is_disabled("Undo")
  expect tab.has_text(css(".toasts"), "That square is in ink")
}

test "the arrow keys go round the week, and stop at the ends of the crew" {
  tab = open_tab("/?roster=2")
  tab.focus(square(0, 0))
  for key in ["left", "up", "down", "down"] { tab.press(key) }
  expect tab.is_focused(square(2, 13))
  for key in ["right", "down", "down", "up", "enter"] { tab.press(key) }
  expect tab.is_focused(square(2, 0)) and row(tab, 2).starts_with("L")
  tab.press("delete")
  expect row(tab, 2).starts_with(".")
}

test "End and Home go to the ends of a worker's week, whichever way the board is turned" {
  set_time_limit(120s)
  tab = open_tab("/?roster=3")
  tab.resize(each(1366, 390), 800)
  tab.press_in(square(1, 4), "end")
  expect tab.is_focused(square(1, 13))
  tab.press("home")
  expect tab.is_focused(square(1, 0))
}

test "undo and redo step through the marks, and starting again can be undone too" {
  tab = open_tab("/")
  expect tab.is_disabled("Undo") and tab.is_disabled("Start again")
  tab.click(square(1, 4))
  tab.click(square(1, 6))
  tab.click("Undo")
  expect row(tab, 1) == "-L--Lx...xL-L-"
  tab.press("ctrl+shift+z")
  expect row(tab, 1) == "-L--LxLx.xL-L-" and tab.is_disabled("Redo")
  start_again(tab)
  expect row(tab, 1) == "-L--.....xL-L-"
  tab.press("ctrl+z")
  expect row(tab, 1) == "-L--LxLx.xL-L-"
}

test "after a hint, Delete still rubs out the square that has the focus" {
  tab = open_tab("/?roster=1")
  tab.press("d")
  tab.click(square(1, 4))
  tab.press("1")
  tab.click(square(2, 9))
  tab.press("h")
  tab.press("delete")
  expect [row(tab, 1), row(tab, 2)] == ["-L--*x...xL-L-", "--L-x.....---L"]
}

type Interruption = nothing | hint | followed_hint | undo | going_back | other_tab

test "the board's keys go by the square that has the focus, whatever has just happened" {
  set_time_limit(120s)
  tab = open_tab("/?roster=1")
  tab.right_click(square(2, 7))
  tab.click("2. Round the Corner")
  tab.back()
  tab.click(square(0, 7))
  tab.focus(square(2, 7))
  match Interruption.all[each(0..Interruption.all.size)] {
    :nothing => {}
    :hint => tab.press("h")
    :followed_hint => for _ in 0..2 { tab.press("h") }
    :undo => tab.press("ctrl+z")
    :going_back => {
      tab.forward()
      tab.back()
    }
    :other_tab => open_tab("/?roster=1").click(square(1, 4))
  }

  expect tab.is_focused(square(2, 7))
  (key, label) = each(
    ("enter", "Cleo, Thursday night: loom"),
    ("left", "Cleo, Thursday day: blank"),
    ("up", "Bram, Thursday night: blank"),
    ("delete", "Cleo, Thursday night: blank"),
  )
  tab.press(key)
  expect tab.name_of(css(":focus")) == label
}
