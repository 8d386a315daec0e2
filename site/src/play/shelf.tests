import clock { FakeClock }
import test_tabs { BrowserTab, css, open_blank_tab, open_tab, wait }
import ../playing { finish_by_hints, open_roster, start_again }
import ../reading { heading, is_finished, on_show, places, row, square }
import ../storing { blank_row, blank_tab_with, old_save_text, progress_text }

with test_tabs

fn order(tab: BrowserTab, item: Str) {
  tab.click("More rosters")
  tab.click(css("[role=menuitem]", showing: item))
}

test "a mended roster shines on the wall, even if it's started again, and leads to the next" {
  tab = open_tab("/")
  finish_by_hints(tab)
  tab.click("Next roster")
  expect tab.texts(css("nav [aria-current]")) == ["2"] and tab.texts(css("nav .mended")) == ["1"]
  tab.click("1. A Ring of Tea, mended")
  start_again(tab)
  expect not is_finished(tab) and tab.texts(css("nav .mended")) == ["1"]
}

test "a fresh roster has an address that gives a friend the same one" {
  tab = open_tab("/")
  order(tab, "Workshop")
  wait(1s)
  expect tab.address().starts_with("/?roster=small-journeyman-") and tab.count(css(".worker")) == 6
  friend = open_tab(tab.address(), browser: "friend")
  wait(1s)
  for worker in 0..6 { expect row(friend, worker) == row(tab, worker) }
  expect friend.texts(css(".remarks p")) == tab.texts(css(".remarks p"))
}

test "the daily roster goes by the player's own date" {
  set_time_limit(120s)
  var dates = List<time.Date>()
  for zone in ["Pacific/Honolulu", "Pacific/Kiritimati"] {
    tab = open_blank_tab(browser: zone)
    tab.set_time_zone(zone)
    tab.visit("/")
    order(tab, "Today’s roster")
    wait(1s)
    expect tab.count(css(".worker")) == 8
    dates.push(
      time.Date.parse(tab.address().cut_text("=daily-").1 else "") else panic("it has no date")
    )
  }

  // The two zones are exactly a day apart.
  expect dates[0].plus_days(1) == dates[1]
}

test "keys do nothing while a roster is being made, and leaving it doesn't let it come back" {
  tab = open_tab("/?roster=1")
  order(tab, "Workshop")
  expect tab.is_visible("Picking the roster up off the floor…")
  tab.press("h")
  tab.press("h")
  tab.back()
  wait(1s)
  expect tab.texts(css("h2")).first() == "A Ring of Tea" and tab.is_disabled("Start again")
}

test "the cursor and the stamp start over on a smaller roster" {
  tab = open_tab("/?roster=8")
  tab.click("Boiler")
  tab.click(square(10, 0))
  tab.click("1. A Ring of Tea")
  expect tab.attribute(square(0, 0), "tabindex") == "0" and tab.is_disabled("Undo")
  expect tab.texts(css("[aria-pressed=true]")) == ["Loom"]
}

test "a fresh roster leads on to another of the same size" {
  tab = open_tab("/?roster=small-1")
  wait(1s)
  finish_by_hints(tab)
  tab.click("Next roster")
  wait(1s)
  expect tab.address().starts_with("/?roster=small-") and tab.address() != "/?roster=small-1"
  expect tab.count(css(".worker")) == 6 and tab.is_disabled("Start again")
}

test "today's roster has today's date" {
  // A test's clock starts on this day.
  tab = open_tab("/")
  order(tab, "Today’s roster")
  wait(1s)
  expect tab.address() == "/?roster=daily-2027-03-01"
}

test "the book's last roster leads on to a fresh one of the largest size" {
  set_time_limit(120s)
  tab = open_tab("/?roster=8")
  finish_by_hints(tab)
  tab.click("Next roster")
  wait(1s)
  expect tab.address().starts_with("/?roster=large-journeyman-") and tab.count(css(".worker")) == 11
}

fn choose_grade(tab: BrowserTab, grade: Str) {
  tab.click("More rosters")
  tab.click(css("[role=menuitemradio]", showing: grade))
  tab.press("escape")
}

fn chosen_grade(tab: BrowserTab) -> Text {
  tab.click("More rosters")
  [item] = tab.texts(css("[role=menuitemradio][aria-checked=true]")) else panic("one is chosen")
  tab.press("escape")
  item.cut(' ').0
}

fn finish_and_go_on(tab: BrowserTab) {
  wait(1s)
  finish_by_hints(tab)
  tab.click("Next roster")
  wait(1s)
}

test "the menu says what each grade asks, and stays open for a size once one is chosen" {
  set_time_limit(120s)
  tab = open_tab("/")
  tab.click("More rosters")
  expect tab.texts(css("[role=menuitemradio]")) == [
    "Apprentice One machine, note or remark at a time",
    "Journeyman Also fit a worker’s shifts into the week",
    "Foreman Also find groups of machines with few hands",
  ]
  tab.click(css("[role=menuitemradio]", showing: "Apprentice"))
  expect tab.address() == "/?roster=1" and tab.is_focused(css("[aria-checked=true]"))
  tab.click(css("[role=menuitem]", showing: "Whole Mill"))
  expect tab.address().starts_with("/?roster=large-apprentice-")
}

test "the chosen grade outlasts a reload, and is where an ungraded roster leads" {
  set_time_limit(240s)
  tab = open_tab("/")
  choose_grade(tab, "Foreman")
  tab.reload()
  order(tab, "Mill Floor")
  wait(1s)
  expect tab.address().starts_with("/?roster=medium-foreman-")
  expect tab.count(css(".stamp .machine")) == 3 and tab.count(css(".worker")) == 8
  expect places(tab) == "{tab.count(css(".inked"))} of 42 places filled."
  expect tab.count(css(".inked")) <= 21

  open_roster(tab, "medium-20")
  expect heading(tab) == "Fresh roster no. 20"
  expect places(tab) == "11 of 42 places filled."
  finish_and_go_on(tab)
  expect tab.address().starts_with("/?roster=medium-foreman-")
}

test "the book's last roster and the daily one lead on to the chosen grade" {
  set_time_limit(120s)
  (code, size) = each(("8", "large"), ("2027-01-08", "medium"), ("daily-2027-01-08", "medium"))
  tab = open_tab("/")
  choose_grade(tab, "Apprentice")
  tab.visit("/?roster={code}")
  finish_and_go_on(tab)
  expect tab.address().starts_with("/?roster={size}-apprentice-")
}

test "a graded roster leads on to its own size and grade, and leaves the choice alone" {
  set_time_limit(120s)
  tab = open_tab("/?roster=small-foreman-1")
  finish_and_go_on(tab)
  expect tab.address().starts_with("/?roster=small-foreman-")
  expect tab.address() != "/?roster=small-foreman-1" and chosen_grade(tab) == "Journeyman"
}

test "tabs share the choice of grade, and it leaves their marks and Undo alone" {
  (one, other) = (open_tab("/?roster=1"), open_tab("/?roster=1"))
  one.click(square(1, 4))
  choose_grade(other, "Foreman")
  expect chosen_grade(one) == "Foreman" and one.is_enabled("Undo")
  expect row(other, 1) == "-L--Lx...xL-L-"
}

test "a choice of grade that can't be read is Journeyman, and costs no marks" {
  tab = open_tab("/?roster=1")
  tab.click(square(1, 4))
  tab.store(:local, "mill-grade", each(`"master"`, `"forem`))
  tab.reload()
  expect chosen_grade(tab) == "Journeyman" and row(tab, 1) == "-L--Lx...xL-L-"
  expect tab.count(css(".toast")) == 0
}

fn clock_at(moment: Str) -> FakeClock {
  FakeClock { ms: (time.parse(moment) else panic("{moment} isn't a time")).ms() }
}

// What the menu has beside "Today’s roster".
fn todays_grade(tab: BrowserTab) -> Text {
  tab.click("More rosters")
  [item] = tab.texts(css("[role=menuitem]", showing: "Today’s roster")) else panic("there's one")
  tab.press("escape")
  item.strip_prefix("Today’s roster ") else panic("{item} has no grade")
}

// Returns the roster's heading.
fn pick_today(tab: BrowserTab) -> Text {
  order(tab, "Today’s roster")
  wait(1s)
  heading(tab)
}

fn open_tab_in(zone: Str, address: Str) -> BrowserTab {
  tab = open_blank_tab(browser: zone)
  tab.set_time_zone(zone)
  tab.visit(address)
  tab
}

test "on a Monday, today's roster is an apprentice's Mill Floor" {
  set_time_limit(120s)
  with Clock = clock_at("2027-01-11T12:00:00Z") {
    tab = open_tab("/")
    expect todays_grade(tab) == "Apprentice"
    expect pick_today(tab) == "Apprentice’s daily roster, 2027-01-11"
    expect tab.texts(css("hgroup h2")) == ["Down Again"]
    expect tab.count(css(".stamp .machine")) == 3 and tab.count(css(".worker")) == 8
    expect places(tab) == "{tab.count(css(".inked"))} of 42 places filled."
    expect tab.count(css(".inked")) <= 21
  }
}

test "the menu and the heading name each day's grade" {
  set_time_limit(120s)
  (date, grade) = each(
    ("2027-01-12", "Apprentice"),
    ("2027-01-13", "Journeyman"),
    ("2027-01-14", "Journeyman"),
    ("2027-01-15", "Journeyman"),
    ("2027-01-16", "Foreman"),
    ("2027-01-17", "Foreman"),
    ("2027-01-18", "Apprentice"),
    ("2027-12-31", "Journeyman"),
    ("2028-01-01", "Foreman"),
    ("2028-02-29", "Apprentice"),
  )
  with Clock = clock_at("{date}T12:00:00Z") {
    tab = open_tab("/")
    expect todays_grade(tab) == grade and pick_today(tab) == "{grade}’s daily roster, {date}"
  }
}

test "a roster stays open past midnight, while the menu moves on to the new day's" {
  set_time_limit(120s)
  with Clock = clock_at("2027-01-15T23:58:00Z") {
    tab = open_tab("/")
    expect pick_today(tab) == "Journeyman’s daily roster, 2027-01-15"
    unmarked = on_show(tab)
    tab.right_click(square(0, row(tab, 0).find('.') else panic("Ada has a blank square")))
    marked = on_show(tab)
    expect marked != unmarked

    wait(5m)
    expect heading(tab) == "Journeyman’s daily roster, 2027-01-15" and on_show(tab) == marked
    expect todays_grade(tab) == "Foreman"
    expect pick_today(tab) == "Foreman’s daily roster, 2027-01-16"
      and tab.is_disabled("Start again")
    tab.back()
    wait(1s)
    expect heading(tab) == "Journeyman’s daily roster, 2027-01-15" and on_show(tab) == marked
  }
}

test "a menu that's left open over midnight names the grade that it would open" {
  with Clock = clock_at("2027-01-17T23:59:50Z") {
    tab = open_tab("/")
    tab.click("More rosters")
    expect tab.is_visible("Today’s roster Foreman")
    wait(11s)
    tab.click("Today’s roster Apprentice")
    expect tab.address() == "/?roster=daily-2027-01-18"
  }
}

test "players in different zones get their own date's roster, which is the same for both" {
  set_time_limit(120s)
  with Clock = clock_at("2027-01-17T03:00:00Z") {
    first = open_tab_in("UTC", "/")
    expect pick_today(first) == "Foreman’s daily roster, 2027-01-17"
    sundays = on_show(first)
    wait(24h)
    expect todays_grade(first) == "Apprentice"
    expect pick_today(first) == "Apprentice’s daily roster, 2027-01-18"
      and on_show(first) != sundays

    behind = open_tab_in("America/Los_Angeles", "/")
    expect todays_grade(behind) == "Foreman"
    expect pick_today(behind) == "Foreman’s daily roster, 2027-01-17" and on_show(behind) == sundays
  }
}

test "the daily roster and the chosen grade leave each other alone" {
  set_time_limit(240s)
  with Clock = clock_at("2027-01-16T12:00:00Z") {
    (chooser, other) = (open_tab("/"), open_tab("/", browser: "other"))
    choose_grade(chooser, "Apprentice")
    for tab in [chooser, other] {
      expect todays_grade(tab) == "Foreman"
        and pick_today(tab) == "Foreman’s daily roster, 2027-01-16"
    }

    expect on_show(chooser) == on_show(other)
    for tab in [chooser, other] { finish_and_go_on(tab) }
    expect chooser.address().starts_with("/?roster=medium-apprentice-")
    expect other.address().starts_with("/?roster=medium-journeyman-")
    expect chosen_grade(chooser) == "Apprentice" and chosen_grade(other) == "Journeyman"
  }
}

test "a daily roster's address gives a friend the same one, days later and far away" {
  set_time_limit(120s)
  with Clock = clock_at("2027-01-16T12:00:00Z") {
    tab = open_tab_in("UTC", "/")
    expect pick_today(tab) == "Foreman’s daily roster, 2027-01-16"
    wait(56h)
    friend = open_tab_in("Pacific/Auckland", tab.address())
    wait(1s)
    expect todays_grade(friend) == "Apprentice"
    expect heading(friend) == "Foreman’s daily roster, 2027-01-16"
      and on_show(friend) == on_show(tab)
  }
}

test "marks on a daily roster from before grades stay on it, and off that day's new one" {
  set_time_limit(120s)
  with Clock = clock_at("2027-01-08T12:00:00Z") {
    saved = progress_text(["V............."] + List.filled(7, blank_row))
    tab = blank_tab_with("mill", old_save_text([("2027-01-08", saved)], last_opened: "2027-01-08"))
    tab.visit("/")
    wait(1s)
    expect heading(tab) == "Daily roster, 2027-01-08" and row(tab, 0).starts_with("V")
    before = on_show(tab)
    expect pick_today(tab) == "Journeyman’s daily roster, 2027-01-08"
      and tab.is_disabled("Start again")
    tab.back()
    wait(1s)
    expect heading(tab) == "Daily roster, 2027-01-08" and on_show(tab) == before
  }
}
