import test_tabs { css, open_tab }

with test_tabs

test "the rules hang on the wall until remarks take their place, and are always in the help" {
  tab = open_tab("/?roster=1")
  rules = tab.texts(css(".notice .rules li"))
  tab.visit("/?roster=4")
  expect rules.size == 5 and tab.count(css(".rules")) == 0
  tab.click("How to play")
  expect tab.texts(css("dialog .rules li")) == rules
  tab.click("Back to work")
  expect tab.count(css("dialog")) == 0
}

test "the game's keys do nothing behind the help" {
  tab = open_tab("/")
  tab.click("How to play")
  for key in ["h", "h", "escape"] { tab.press(key) }
  expect tab.count(css("dialog")) == 0 and tab.is_disabled("Undo")
}

test "the help explains the roll call and each grade" {
  tab = open_tab("/")
  tab.click("How to play")
  expect tab.texts(css("dialog h3")) == ["Marks", "The roll call", "Grades", "Keys"]
  expect tab.has_text(css("dialog"), "Press a shift’s heading, or C on one of its squares")
  expect tab.texts(css(".grades li")) == [
    "Apprentice. One machine, note or remark at a time.",
    "Journeyman. Also fit a worker’s shifts into the week.",
    "Foreman. Also find groups of machines with few hands.",
  ]
}

test "the help says which days have which grade" {
  tab = open_tab("/")
  tab.click("How to play")
  expect tab.has_text(
    css("dialog"),
    "Apprentice on Monday and Tuesday, Journeyman from Wednesday to Friday, and Foreman on Saturday and Sunday.",
  )
}
