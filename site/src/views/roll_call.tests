import test_tabs { BoundingBox, BrowserTab, css, open_blank_tab, open_tab, role, wait }
import ../playing { finish_by_hand, open_roster, start_again }
import ../reading { is_finished, square, verdict }
import ../storing { all_stored }

with test_tabs

fn call(tab: BrowserTab, shift: Str) { tab.click("Roll call for {shift}") }

fn flip(tab: BrowserTab, machine: Str) { tab.click(role(:switch, machine)) }

fn sentence(tab: BrowserTab) -> Text { tab.texts(css(".roll-text")).first() else "closed" }

fn absences(tab: BrowserTab) -> List<Text> { tab.texts(css(".roll-call .absences")) }

test "a heading opens its roll call, which follows its switches and isn't a hint" {
  tab = open_tab("/?roster=3")
  call(tab, "Saturday day")
  expect sentence(tab)
    == "Available on Saturday’s day shift for the loom and the spinner: Ada, Dov and Edie."
  expect absences(tab) == ["On a break: Bram and Cleo."]
  expect tab.texts(css(".cover .who")) == ["Ada", "Dov", "Edie"]
  expect [0, 3, 4].map(worker => tab.count(css(".cover line[data-worker='{worker}']"))) == [2, 1, 2]
  expect tab.name_of(css(".heading.called")) == "Saturday day"
  expect tab.count(css(".cell.called")) == 5 and tab.count(css(".called #square-4-10")) == 1

  flip(tab, "Spinner")
  expect sentence(tab) == "Available on Saturday’s day shift for the loom: Ada and Edie."
  expect tab.texts(css(".cover .who")) == ["Ada", "Edie"] and tab.count(css(".cover .plate")) == 1
  flip(tab, "Loom")
  expect sentence(tab) == "Choose some machines." and tab.count(css(".cover, .absences")) == 0

  call(tab, "Monday night")
  expect sentence(tab) == "Choose some machines."
  expect tab.name_of(css(".heading.called")) == "Monday night"
  finish_by_hand(tab, 3)
  expect verdict(tab) == "You mended it without a hint."
  expect sentence(tab) == "closed" and tab.is_disabled("Roll call for Monday night")
  tab.press("c")
  tab.click("Undo")
  expect sentence(tab) == "closed" and tab.count(css(".called")) == 0
}

test "C opens a square's roll call, which follows marks and Undo under any warnings" {
  tab = open_tab("/?roster=5")
  tab.press_in(square(2, 8), "c")
  expect sentence(tab)
    == "Available on Friday’s day shift for the loom and the spinner: Dov and Hal."
  expect ["Loom", "Spinner", "Dye vat"].map(name => tab.is_checked(role(:switch, name)))
    == [true, true, false]
  flip(tab, "Dye vat")
  expect sentence(tab)
    == "Available on Friday’s day shift for the loom, the spinner and the dye vat: Bram, Dov and Hal."

  for machine in ["Spinner", "Dye vat"] { flip(tab, machine) }
  tab.right_click(square(7, 8))
  lines = tab.texts(css(".warning-text, .roll-text"))
  expect lines.first() == "Shortage on Friday’s day shift: nobody is available for the loom."
  expect lines.last() == "Available on Friday’s day shift for the loom: nobody."

  // The game's keys still work from a switch.
  tab.press_in(role(:switch, "Loom"), "ctrl+z")
  expect tab.texts(css(".warning-text, .roll-text"))
    == ["Available on Friday’s day shift for the loom: Hal."]
  tab.press("h")
  expect sentence(tab) == "closed" and tab.count(css(".hint-text")) == 1
}

test "a roll call counts a break that runs on from Sunday night" {
  tab = open_tab("/?roster=8")
  call(tab, "Monday day")
  for machine in ["Loom", "Spinner", "Boiler"] { flip(tab, machine) }
  expect sentence(tab) == "Available on Monday’s day shift for the dye vat: Ada, Cleo, Dov and Ivy."
  expect absences(tab) == ["On a break: Bram and Jem."]
}

test "a roll call believes a wrong mark, and keeps its switches when a machine is taken or freed" {
  tab = open_tab("/?roster=1")
  call(tab, "Thursday day")
  expect sentence(tab) == "Available on Thursday’s day shift for the loom: Ada, Bram and Cleo."

  // In the solution, Bram has this shift.
  tab.click(square(0, 6))
  expect sentence(tab) == "Available on Thursday’s day shift for the loom: Ada."
  for _ in 0..2 { call(tab, "Thursday day") }
  start_again(tab)
  expect sentence(tab) == "Choose some machines."
}

test "another shift starts afresh, even when the first is called again" {
  tab = open_tab("/?roster=3")
  call(tab, "Saturday day")
  flip(tab, "Loom")
  for shift in ["Friday day", "Saturday day"] {
    call(tab, shift)
    expect tab.is_checked(role(:switch, "Loom")) and tab.is_checked(role(:switch, "Spinner"))
  }
}

type Closing = heading | key | escape | escape_on_switch | button | hint | another_roster | reload

test "each way of closing a roll call closes it" {
  tab = open_tab("/?roster=3")
  call(tab, "Saturday day")
  expect tab.attribute("Roll call for Saturday day", "aria-expanded") == "true"
  match each(Closing.all) {
    :heading => call(tab, "Saturday day")
    :key => tab.press_in(square(1, 10), "c")
    :escape => tab.press("escape")
    :escape_on_switch => tab.press_in(role(:switch, "Loom"), "escape")
    :button => tab.click("Close the roll call")
    :hint => {
      tab.click("Hint")
      tab.click("Put the hint away")
    }
    :another_roster => tab.click("4. Canteen Talk")
    :reload => tab.reload()
  }

  expect tab.count(css(".roll-call, .called")) == 0 and tab.count(css(".progress")) == 1
}

test "Escape closes a menu or a dialog first, and leaves the roll call open" {
  tab = open_tab("/?roster=3")
  call(tab, "Saturday day")
  tab.click(each("More rosters", "How to play"))
  tab.press("escape")
  expect tab.count(css("dialog, [role=menuitem]")) == 0 and sentence(tab) != "closed"
}

test "a roll call puts a hint away, and isn't saved or undone" {
  tab = open_tab("/?roster=3")
  tab.click("Hint")
  tab.press("escape")
  expect tab.count(css(".hint-text")) == 1
  saved = all_stored(tab)
  call(tab, "Saturday day")
  flip(tab, "Loom")
  tab.press("escape")
  expect tab.count(css(".hint-text, .advised")) == 0 and tab.is_disabled("Undo")
  expect all_stored(tab) == saved
}

test "C goes by the square that has the focus, and does nothing more when it's held or is a copy" {
  tab = open_tab("/?roster=1")
  tab.focus(square(2, 7))
  tab.press("ctrl+c")
  expect sentence(tab) == "closed"
  tab.press("h")
  tab.key_down("c")
  tab.key_repeat("c")
  tab.key_up("c")
  expect tab.name_of(css(".heading.called")) == "Thursday night" and tab.is_focused(square(2, 7))
}

test "a roll call follows another tab's marks, until they finish the roster" {
  (one, other) = (open_tab("/?roster=1"), open_tab("/?roster=1"))
  call(one, "Thursday day")
  other.right_click(square(0, 6))
  expect sentence(one) == "Available on Thursday’s day shift for the loom: Bram and Cleo."
  expect sentence(other) == "closed"
  finish_by_hand(other, 1)
  expect is_finished(one) and sentence(one) == "closed"
}

// Scrolling goes by whole pixels, so a box may be out by less than one.
fn is_within(inner: BoundingBox, outer: BoundingBox) -> Bool {
  inner.x > outer.x - 1.0
    and inner.y > outer.y - 1.0
    and inner.x + inner.width < outer.x + outer.width + 1.0
    and inner.y + inner.height < outer.y + outer.height + 1.0
}

fn is_uncovered(tab: BrowserTab, target: Str) -> Bool {
  box = tab.bounding_box(target)
  box.y >= 0.0
    and not tab.bounding_boxes(css(".slip, .stamps, .corner")).any(over => over.overlaps(box))
}

test "on a phone a tap opens a roll call of the whole crew, which can be read without scrolling" {
  set_time_limit(240s)
  (width, height) = each((320, 640), (360, 640), (390, 750))
  tab = open_blank_tab()
  tab.add_touch_screen()
  tab.resize(width, height)
  open_roster(tab, "large-journeyman-7")
  tab.tap("Roll call for Sunday night")
  tab.tap(role(:switch, "Spinner"))
  wait(1s)

  slip = tab.bounding_box(css(".slip"))
  expect slip.height <= F64(height) / 2.0 and not tab.overflows_horizontally(css("html"))
  expect is_within(slip, BoundingBox { x: 0.0, y: 0.0, width: F64(width), height: F64(height) })
  expect tab.bounding_boxes(css(".roll-call :is(.who, p, label, button)"))
    .all(box => is_within(box, slip))
  expect is_uncovered(tab, css(".heading.called"))

  names = tab.bounding_boxes(css(".who"))
  expect names.size == 11 and names.all(name => name.height.round() >= 11.0)
  expect names.all(name => names.count(other => other.overlaps(name)) == 1)
  expect tab.bounding_boxes(css(".heading button, .roll-call label"))
    .all(box => box.width >= 40.0 and box.height >= 35.0)
}

test "a roll call comes into view under a slip full of warnings, and leaves its shift in sight" {
  set_time_limit(240s)
  (width, height) = each((360, 640), (844, 340), (1280, 600))
  tab = open_tab("/?roster=3")
  for shift in [3, 8, 10] {
    for worker in [0, 1, 3, 4] { tab.right_click(square(worker, shift)) }
  }

  tab.resize(width, height)
  expect tab.count(css(".warning-text")) == 3
  pressed = each(css("#heading-4"), square(0, 4))
  if pressed == square(0, 4) { tab.press_in(pressed, "c") } else { tab.click(pressed) }
  wait(1s)
  expect is_within(tab.bounding_box(css(".roll-text")), tab.bounding_box(css(".slip")))
  expect is_uncovered(tab, pressed)
}
