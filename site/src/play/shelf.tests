import test_tabs { BrowserTab, css, open_blank_tab, open_tab, wait }
import ../reading { row, square, start_again }

with test_tabs

fn order(tab: BrowserTab, item: Str) {
  tab.click("More rosters")
  tab.click(css("[role=menuitem]", showing: item))
}

test "a mended roster shines on the wall, even if it's started again, and leads to the next" {
  tab = open_tab("/")
  for _ in 0..10 { tab.press("h") }
  tab.click("Next roster")
  expect tab.texts(css("nav [aria-current]")) == ["2"] and tab.texts(css("nav .mended")) == ["1"]
  tab.click("1. A Ring of Tea, mended")
  start_again(tab)
  expect tab.count(css(".verdict")) == 0 and tab.texts(css("nav .mended")) == ["1"]
}

test "a fresh roster has an address that gives a friend the same one" {
  tab = open_tab("/")
  order(tab, "Workshop")
  wait(1s)
  expect tab.address().starts_with("/?roster=small-") and tab.count(css(".worker")) == 6
  friend = open_tab(tab.address(), browser: "friend")
  wait(1s)
  for worker in 0..6 { expect row(friend, worker) == row(tab, worker) }
  expect friend.texts(css(".remarks p")) == tab.texts(css(".remarks p"))
}

test "the daily roster goes by the player's own date" {
  set_time_limit(120s)
  var dates = List<time.Date>()
  for zone in ["Pacific/Honolulu", "Pacific/Kiritimati"] {
    tab = open_blank_tab(browser: zone)
    tab.set_time_zone(zone)
    tab.visit("/")
    order(tab, "Today’s roster")
    wait(1s)
    expect tab.count(css(".worker")) == 8
    dates.push(time.Date.parse(tab.address().cut('=').1 else "") else panic("it has no date"))
  }

  // The two zones are exactly a day apart.
  expect dates[0].plus_days(1) == dates[1]
}

test "keys do nothing while a roster is being made, and leaving it doesn't let it come back" {
  tab = open_tab("/?roster=1")
  order(tab, "Workshop")
  expect tab.is_visible("Picking the roster up off the floor…")
  tab.press("h")
  tab.press("h")
  tab.back()
  wait(1s)
  expect tab.texts(css("h2")).first() == "A Ring of Tea" and tab.is_disabled("Start again")
}

test "the cursor and the stamp start over on a smaller roster" {
  tab = open_tab("/?roster=8")
  tab.click("Boiler")
  tab.click(square(10, 0))
  tab.click("1. A Ring of Tea")
  expect tab.attribute(square(0, 0), "tabindex") == "0" and tab.is_disabled("Undo")
  expect tab.texts(css("[aria-pressed=true]")) == ["Loom"]
}

test "a fresh roster leads on to another of the same size" {
  tab = open_tab("/?roster=small-1")
  wait(1s)
  while tab.count(css(".verdict")) == 0 { tab.press("h") }
  tab.click("Next roster")
  wait(1s)
  expect tab.address().starts_with("/?roster=small-") and tab.address() != "/?roster=small-1"
  expect tab.count(css(".worker")) == 6 and tab.is_disabled("Start again")
}

test "today's roster has today's date" {
  // A test's clock starts on this day.
  tab = open_tab("/")
  order(tab, "Today’s roster")
  wait(1s)
  expect tab.address() == "/?roster=2027-03-01"
}

test "the book's last roster leads on to a fresh one of the largest size" {
  set_time_limit(120s)
  tab = open_tab("/?roster=8")
  while tab.count(css(".verdict")) == 0 { tab.press("h") }
  tab.click("Next roster")
  wait(1s)
  expect tab.address().starts_with("/?roster=large-") and tab.count(css(".worker")) == 11
}
