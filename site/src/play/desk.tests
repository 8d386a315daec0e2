import test_tabs { BrowserTab, css, open_tab, wait }
import ../playing { finish_by_hand, finish_by_hints, go_ahead }
import ../reading { is_finished, places, row, square, verdict }
import ../storing { all_stored, blank_row, progress_text }

with test_tabs

test "placing every machine finishes the roster, which then can't be stamped on" {
  tab = open_tab("/")
  for (worker, shift) in [(1, 4), (2, 5), (1, 6), (0, 7), (1, 8)] {
    tab.click(square(worker, shift))
  }

  expect not is_finished(tab)
  tab.click(square(2, 9))
  expect tab.texts(css(".verdict"))
    == ["The roster is back on the wall. You mended it without a hint."]
  tab.click(square(2, 9))
  tab.press("h")
  expect row(tab, 2) == "--L--L---L---L" and tab.is_disabled("Hint")
}

test "a hint shows its reasons and its square, and only stamps it when asked to" {
  tab = open_tab("/")
  tab.click("Hint")
  expect tab.texts(css(".hint-text"))
    == ["On Wednesday’s day shift, only Bram could cover the loom."]
  expect tab.texts(css(".absences")) == ["On a break: Ada and Cleo."]
  expect tab.name_of(css(".advised button")) == "Bram, Wednesday day: blank"
  tab.click("Stamp it in")
  expect row(tab, 1) == "-L--Lx...xL-L-" and tab.count(css(".advised")) == 0
  tab.click("Undo")
  expect row(tab, 1) == "-L--.....xL-L-"
}

test "a hint goes away when the sheet changes under it" {
  tab = open_tab("/")
  tab.click("Hint")
  tab.click(square(1, 4))
  expect tab.count(css(".hint-text")) == 0
  tab.click("Hint")
  expect tab.count(css(".hint-text")) == 1
  tab.click("Undo")
  expect tab.count(css(".hint-text")) == 0
}

test "a hint points out wrong marks before anything else, and leaves the right ones" {
  tab = open_tab("/")
  tab.click(square(1, 4))
  tab.click(square(0, 6))
  tab.click("Hint")
  expect tab.texts(css(".hint-text")) == ["The mark for Ada on Thursday’s day shift is wrong."]
  tab.right_click(square(2, 9))
  tab.click("Hint")
  expect tab.texts(css(".hint-text"))
    == ["2 of your marks are wrong: Ada on Thursday’s day shift and Cleo on Friday night."]
  tab.click("Rub out")
  expect [row(tab, 0), row(tab, 1), row(tab, 2)]
    == ["L--Lxx...x-L--", "-L--Lx...xL-L-", "--L-x.....---L"]
}

test "a hint about a workload dots the worker's openings" {
  tab = open_tab("/")
  for (worker, shift) in [(1, 4), (2, 5), (2, 9)] { tab.click(square(worker, shift)) }
  tab.click("Hint")
  expect tab.texts(css(".hint-text"))[0].starts_with("Bram still owes 2 shifts")
  expect tab.count(css(".dotted")) == 3 and tab.count(css(".advised")) == 2
}

test "hints are counted once each, however often the button is pressed" {
  tab = open_tab("/")
  for _ in 0..5 {
    tab.double_click("Hint")
    tab.click("Stamp it in")
  }

  expect tab.texts(css(".verdict"))
    == ["The roster is back on the wall. You mended it with 5 hints."]
}

fn glance_at_hint(tab: BrowserTab) {
  tab.click("Hint")
  tab.click("Put the hint away")
}

type Meanwhile =
  | nothing
  | erasing_a_blank
  | pressing_ink
  | other_tab_elsewhere
  | marking
  | marking_and_undoing
  | reloading
  | visiting_another
  | other_tab_here

test "a hint that's put away counts again only after a change, a reload or another roster" {
  (meanwhile, count) = each(
    (Meanwhile.nothing, "1 hint"),
    (Meanwhile.erasing_a_blank, "1 hint"),
    (Meanwhile.pressing_ink, "1 hint"),
    (Meanwhile.other_tab_elsewhere, "1 hint"),
    (Meanwhile.marking, "2 hints"),
    (Meanwhile.marking_and_undoing, "2 hints"),
    (Meanwhile.reloading, "2 hints"),
    (Meanwhile.visiting_another, "2 hints"),
    (Meanwhile.other_tab_here, "2 hints"),
  )
  tab = open_tab("/?roster=1")
  for _ in 0..2 { glance_at_hint(tab) }
  match meanwhile {
    :nothing => {}
    :erasing_a_blank => tab.press_in(square(1, 6), "delete")
    :pressing_ink => tab.click(square(0, 0))
    :other_tab_elsewhere => open_tab("/?roster=2").right_click(square(1, 0))
    :marking => tab.click(square(1, 6))
    :marking_and_undoing => {
      tab.click(square(1, 6))
      tab.click("Undo")
    }
    :reloading => tab.reload()
    :visiting_another => {
      tab.click("2. Round the Corner")
      tab.back()
    }
    :other_tab_here => open_tab("/?roster=1").click(square(1, 6))
  }

  glance_at_hint(tab)
  finish_by_hand(tab, 1)
  expect verdict(tab) == "You mended it with {count}."
}

test "Start again keeps the count of hints, and only going ahead makes the next one count" {
  (answer, count) = each(("Keep them", "1 hint"), ("Start again", "2 hints"))
  tab = open_tab("/?roster=1")
  tab.click(square(1, 6))
  glance_at_hint(tab)
  tab.click("Start again")
  tab.click(css("dialog button", text: answer))
  glance_at_hint(tab)
  finish_by_hand(tab, 1)
  expect verdict(tab) == "You mended it with {count}."
}

test "hints lead through a large roster, by way of a group of two machines" {
  set_time_limit(120s)
  tab = open_tab("/?roster=5")
  var groups = List<Text>()
  finish_by_hints(tab, after_press: () => {
    if tab.count(css(".cover .plate")) == 2 { groups.extend(tab.texts(css(".hint-text"))) }
    expect tab.count(css(".warning-text")) == 0
  })

  expect groups.size == 2 and groups.all(text => text.contains("so both are needed"))
  expect row(tab, 7) == "----S---L-L-L-"
}

test "the hints that finish a graded roster reach its grade, and go no higher" {
  set_time_limit(120s)
  code = each("large-apprentice-1", "small-journeyman-1", "small-foreman-1")
  tab = open_tab("/?roster={code}")
  wait(1s)
  var said = List<Text>(), groups = 0
  presses = finish_by_hints(tab, after_press: () => {
    said.extend(tab.texts(css(".hint-text")))
    if tab.count(css(".cover .plate")) > 1 { groups += 1 }
  })

  expect presses == 2 * said.size
  workloads = said.count(text => text.contains("still owes"))
  match code {
    "large-apprentice-1" => expect workloads == 0 and groups == 0
    "small-journeyman-1" => expect workloads > 0 and groups == 0
    else => expect groups > 0
  }
}

test "holding the hint key down shows one hint, and stamps nothing" {
  tab = open_tab("/")
  tab.key_down("h")
  for _ in 0..5 { tab.key_repeat("h") }
  tab.key_up("h")
  expect tab.count(css(".hint-text")) == 1 and tab.is_disabled("Undo")
}

test "saved rows past the end of the crew don't count as marks, or get in the way of hints" {
  tab = open_tab("/?roster=1")
  tab.store(:local, "mill/1", progress_text([blank_row, blank_row, blank_row, "LLLLLLLLLLLLLL"]))
  tab.reload()
  expect tab.is_disabled("Start again")
  expect finish_by_hints(tab) == 10
}

test "Start again asks first, and only rubs out the marks if the player goes ahead" {
  tab = open_tab("/?roster=1")
  tab.click(square(1, 4))
  tab.click("Start again")
  expect tab.name_of(css("dialog")) == "Rub out all your marks on this roster?"
  expect tab.texts(css("dialog button")) == ["Keep them", "Start again"]
  expect tab.is_focused("Keep them")
  for key in ["h", "escape"] { tab.press(key) }
  expect places(tab) == "9 of 14 places filled." and tab.count(css("dialog, .hint-text")) == 0
  tab.reload()
  expect places(tab) == "9 of 14 places filled."
  tab.click("Start again")
  go_ahead(tab)
  expect places(tab) == "8 of 14 places filled."
  tab.click("Undo")
  expect places(tab) == "9 of 14 places filled."
}

test "keeping the marks changes nothing, whichever of the game's keys are pressed meanwhile" {
  tab = open_tab("/?roster=1")
  for shift in [4, 6] { tab.click(square(1, shift)) }
  tab.click("Undo")
  tab.click("Hint")
  expect tab.is_enabled("Undo") and tab.is_enabled("Redo") and tab.count(css(".hint-text")) == 1
  before = (tab.screen(), all_stored(tab))
  tab.click("Start again")
  for key in ["h", "r", "ctrl+z", "ctrl+shift+z", "delete"] {
    tab.press(key)
    expect all_stored(tab) == before.1
  }

  match each("escape", "enter", "click") {
    "click" => tab.click("Keep them")
    key => tab.press(key)
  }

  expect (tab.screen(), all_stored(tab)) == before
  tab.press("ctrl+shift+z")
  expect row(tab, 1) == "-L--LxLx.xL-L-"
}

test "the game's keys do nothing behind the question, even once the focus has left it" {
  set_time_limit(120s)
  tab = open_tab("/?roster=1")
  tab.click(square(1, 4))

  // A toast can still be pressed while a dialog is open, and the backdrop can always be.
  tab.press_in(square(0, 0), "enter")
  tab.click("Start again")
  if each(true, false) {
    tab.press_in("Dismiss", "ctrl+z")
    tab.click("Dismiss")
  } else {
    tab.point_at(css("dialog"), 5.0, 5.0)
    tab.pointer_down()
    tab.point_at(css("dialog"), -100.0, -100.0)
    tab.pointer_up()
    for _ in 0..2 {
      tab.pointer_down()
      tab.pointer_up()
    }
  }

  for key in ["ctrl+z", "h"] { tab.press(key) }
  tab.click("Keep them")
  expect places(tab) == "9 of 14 places filled."
}

test "Start again asks on a finished roster too" {
  tab = open_tab("/?roster=1")
  finish_by_hints(tab)
  tab.click("Start again")
  tab.click("Keep them")
  expect is_finished(tab)
  tab.click("Start again")
  go_ahead(tab)
  expect places(tab) == "8 of 14 places filled."
}

test "leaving or reloading with the question open keeps the marks of both rosters" {
  tab = open_tab("/?roster=1")
  tab.click(square(1, 4))
  tab.click("2. Round the Corner")
  tab.right_click(square(1, 0))
  tab.click("Start again")
  tab.back()
  expect tab.count(css("dialog")) == 0 and places(tab) == "9 of 14 places filled."
  tab.forward()
  tab.click("Start again")
  tab.reload()
  expect row(tab, 1) == "-..x--L---...."
}

test "marks that another tab makes while the question is open go too, and Undo brings them back" {
  (one, other) = (open_tab("/?roster=1"), open_tab("/?roster=1"))
  one.click(square(1, 4))
  one.click("Start again")
  other.click(square(1, 6))
  go_ahead(one)
  expect places(other) == "8 of 14 places filled."
  one.click("Undo")
  expect row(other, 1) == "-L--LxLx.xL-L-"
}

test "a double press on Start again isn't a yes, even where the answer opens under the finger" {
  set_time_limit(120s)
  tab = open_tab("/?roster=3")
  tab.right_click(square(3, 0))
  tab.resize(390, 560)
  pressed = tab.bounding_box("Start again")
  tab.double_click("Start again")
  expect tab.bounding_box(css("dialog button", text: "Start again")).overlaps(pressed)
  tab.click("Keep them")
  expect row(tab, 3).starts_with("-")
}
