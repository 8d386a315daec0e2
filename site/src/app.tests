import test_tabs { css, open_tab }

with test_tabs

test "an address names a roster" {
  tab = open_tab("/?roster=4")
  expect tab.texts(css(".kicker")).first() == "Roster 4 of 8"
  expect tab.title() == "Canteen Talk · The Mill That Never Stops"
}
