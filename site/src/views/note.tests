import test_tabs { css, open_tab }
import ../reading { square }

with test_tabs

test "the slip counts the places that are filled" {
  tab = open_tab("/")
  expect tab.texts(css(".progress b")) == ["8 of 14 places filled."]
  tab.click(square(1, 4))
  expect tab.texts(css(".progress b")) == ["9 of 14 places filled."]
}

test "too short a break across the end of the week is reported, on both squares" {
  tab = open_tab("/?roster=2")
  tab.click(square(0, 13))
  tab.click(square(0, 1))
  expect tab.texts(css(".warning-text")).first()
    == "Ada needs 2 shifts off between Sunday night and Monday night."
  expect tab.count(css(".blamed")) == 2 and tab.attribute(square(0, 13), "aria-invalid") == "true"
  expect tab.texts(css(".tally.stuck b")).first() == "4/2"
  tab.click("Start again")
  expect tab.count(css(".warning-text")) == 0 and tab.count(css(".blamed")) == 0
}

test "a shortage names the machines and the fewer workers who are left, and draws them" {
  tab = open_tab("/?roster=3")

  // On Friday's day shift Cleo is between two shifts, so this leaves only Ada.
  for worker in [1, 3, 4] { tab.right_click(square(worker, 8)) }
  expect tab.texts(css(".warning-text")).first()
    == "Shortage on Friday’s day shift: the loom and the spinner need 2 workers, but only Ada is available."
  expect tab.texts(css(".absences")) == ["Resting: Bram, Dov and Edie. On a break: Cleo."]
  expect tab.count(css(".cover .plate")) == 2 and tab.count(css(".cover .missing")) == 1
  expect tab.texts(css(".cover .who")) == ["Ada"]
    and tab.count(css(`.cover line[data-worker="0"]`)) == 2
  expect tab.name_of(css(".heading.short")) == "Friday day"

  tab.right_click(square(0, 8))
  expect tab.texts(css(".warning-text")).first()
    == "Shortage on Friday’s day shift: nobody is available for the loom."
}
