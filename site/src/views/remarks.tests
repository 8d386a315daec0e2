import test_tabs { BrowserTab, css, open_tab }
import ../reading { square }

with test_tabs

fn standings(tab: BrowserTab) -> List<Text> {
  List.filled_by(
    4,
    i => tab.attribute(css(".remarks li:nth-child({i + 1})"), "data-standing") else "",
  )
}

test "a roster's remarks are listed with their speakers, if it has any" {
  tab = open_tab("/?roster=4")
  expect tab.texts(css(".remarks p")) == [
    "Bram: I hand the spinner over to Ada at least once.",
    "Finn: I never hand over to Bram.",
    "Cleo: At the end of Thursday’s day shift, I hand over to Finn.",
    "Cleo: I hand the loom over to Edie at least once.",
  ]

  tab.visit("/?roster=1")
  expect tab.count(css(".remarks")) == 0
}

test "a remark is ticked when the sheet bears it out, and marked when it can't" {
  tab = open_tab("/?roster=4")
  expect standings(tab) == ["open", "open", "open", "open"]
  tab.click("Spinner")
  tab.click(square(1, 0))
  expect standings(tab) == ["borne_out", "open", "open", "open"]
  tab.right_click(square(2, 6))
  expect standings(tab) == ["borne_out", "open", "contradicted", "open"]
}

test "a remark has the number by which a warning names it" {
  tab = open_tab("/?roster=4")
  expect tab.texts(css(".seal")) == ["1", "2", "3", "4"]
  tab.right_click(square(2, 6))
  expect tab.texts(css(".warning-text")).has("Cleo’s remark (3) can’t be true now.")
  expect tab.texts(css("[data-standing=contradicted] .seal"))[0].starts_with("3")
}
