import test_tabs { css, open_tab }

with test_tabs

test "an address names a roster" {
  tab = open_tab("/?roster=4")
  expect tab.texts(css(".kicker")).first() == "Roster 4 of 8"
  expect tab.title() == "Canteen Talk · The Mill That Never Stops"
}

test "an address that names no roster says so, and opens the last one" {
  tab = open_tab("/?roster=3")
  tab.visit("/?roster=99")
  expect tab.texts(css("h2")).first() == "The New Spinner" and tab.address() == "/?roster=3"
  expect tab.has_text(css(".toasts"), "There’s no roster at that address.")
}
