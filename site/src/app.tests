import random
import test_tabs { BoundingBox, css, open_tab, wait }
import ./playing { finish_by_hints }
import ./reading { square }
import ./storing { progress_text }

with test_tabs

test "an address names a roster" {
  tab = open_tab("/?roster=4")
  expect tab.texts(css(".kicker")).first() == "Roster 4 of 8"
  expect tab.title() == "Canteen Talk · The Mill That Never Stops"
}

test "an address that names no roster says so, and opens the last one" {
  tab = open_tab("/?roster=3")
  tab.visit("/?roster=99")
  expect tab.texts(css("h2")).first() == "The New Spinner" and tab.address() == "/?roster=3"
  expect tab.has_text(css(".toasts"), "There’s no roster at that address.")
}

test "an address with a grade needs a size, a real grade and a seed that fits" {
  code = each("medium-master-1", "foreman-1", "medium-foreman-", "medium-foreman-4294967296")
  tab = open_tab("/?roster={code}")
  expect tab.has_text(css(".toasts"), "There’s no roster at that address.")
  expect tab.address() == "/?roster=1"
}

test "a roster is headed by its grade, if it has one" {
  set_time_limit(120s)
  (code, kicker) = each(
    ("medium-apprentice-20", "Apprentice’s roster no. 20"),
    ("medium-journeyman-20", "Journeyman’s roster no. 20"),
    ("medium-foreman-20", "Foreman’s roster no. 20"),
    ("medium-20", "Fresh roster no. 20"),
  )
  tab = open_tab("/?roster={code}")
  wait(1s)
  expect tab.texts(css("hgroup .kicker, hgroup h2")) == [kicker, "The Mill Floor"]
}

test "a daily roster is headed by its own day's grade, and a bare date by none" {
  set_time_limit(120s)
  (code, kicker) = each(
    ("daily-2027-01-12", "Apprentice’s daily roster, 2027-01-12"),
    ("daily-2027-01-13", "Journeyman’s daily roster, 2027-01-13"),
    ("daily-2027-01-16", "Foreman’s daily roster, 2027-01-16"),
    ("2027-01-16", "Daily roster, 2027-01-16"),
  )
  tab = open_tab("/?roster={code}")
  wait(1s)
  expect tab.texts(css("hgroup .kicker, hgroup h2")) == [kicker, "Down Again"]
  expect tab.has_text(css(".story"), "It falls off the wall every morning")
}

test "the largest roster fits each width of screen, with squares big enough to press" {
  set_time_limit(120s)
  tab = open_tab("/?roster=8")
  for width in [360, 390, 750, 1024, 1120, 1440] {
    tab.resize(width, 800)
    box = tab.bounding_box(square(10, 13))
    expect not tab.overflows_horizontally(css("html"))
    expect box.width >= 22.0 and box.height >= 22.0
  }
}

test "on a phone the week runs downward, and a hint's square is brought clear of its slip" {
  set_time_limit(120s)
  tab = open_tab("/?roster=2")
  tab.resize(390, 700)
  expect tab.bounding_box(square(0, 1)).y > tab.bounding_box(square(0, 0)).y
  tab.focus(square(0, 0))
  for key in ["up", "right"] { tab.press(key) }
  expect tab.is_focused(square(1, 13))
  tab.click("Hint")
  wait(1s)
  advised = tab.bounding_box(css(".advised"))
  expect advised.y > 0.0 and not advised.overlaps(tab.bounding_box(css(".slip")))
}

test "on a phone the next roster starts at its top" {
  set_time_limit(120s)
  tab = open_tab("/")
  tab.resize(390, 600)
  finish_by_hints(tab)
  expect tab.bounding_box(css(".story")).y < 0.0
  tab.click("Next roster")
  wait(1s)
  expect tab.bounding_box(css(".story")).y > 0.0
}

test "no run of clicks, keys and reloads breaks the page" {
  set_time_limit(240s)
  tab = open_tab("/?roster={each(1, 4, 7)}")
  tab.run_random_steps(50)
}

test "on a phone that's on its side, warnings leave a row of the board in sight" {
  set_time_limit(120s)
  tab = open_tab("/?roster=3")
  for shift in [8, 10] {
    for worker in [1, 3, 4] { tab.right_click(square(worker, shift)) }
  }

  tab.resize(667, 320)
  tab.press_in(square(0, 7), "down")
  wait(1s)
  expect not tab.bounding_box(square(0, 8)).overlaps(tab.bounding_box(css(".slip")))
}

test "however long the slip is, the arrows keep their square in sight on each shape of screen" {
  set_time_limit(240s)
  (width, height) = each((320, 256), (320, 500), (390, 700), (640, 330), (844, 340), (1280, 600))
  var rng = random.new(width + height)
  tab = open_tab("/?roster=8")
  tab.resize(width, height)

  // Rests make for shortages, which are the longest warnings.
  rows = List.filled_by(
    11,
    _ => List.filled_by(14, _ => if rng.chance(0.4) { "-" } else { "." }).join(""),
  )
  tab.store(:local, "mill/8", progress_text(rows))
  tab.reload()
  expect tab.count(css(".warning-text")) == 3
  tab.focus(square(0, 0))
  for key in List.filled(14, "down") + List.filled(14, "up") {
    tab.press(key)
    box = tab.bounding_box(css(":focus"))

    // Neighbors share an edge, and scrolling goes by whole pixels.
    inside = BoundingBox {
      x: box.x + 1.0,
      y: box.y + 1.0,
      width: box.width - 2.0,
      height: box.height - 2.0,
    }

    expect inside.y >= 0.0 and inside.y + inside.height <= F64(height)
    expect not tab.bounding_boxes(css(".slip, .stamps, .worker")).any(over => over.overlaps(inside))
  }
}
