import test_tabs { BrowserTab, css, open_tab }
import ../puzzles/chapters { chapters }
import ../reading { row, square }
import ../rules/mill { Machine }

with test_tabs

test "the first roster shows its ink, and hatches the breaks that run into the stain" {
  tab = open_tab("/")
  expect tab.texts(css(".roster h2")) == ["A Ring of Tea"]
  expect row(tab, 0) == "L--Lxx...x-L--"
  expect row(tab, 1) == "-L--.....xL-L-"
  expect row(tab, 2) == "--L-x.....---L"
}

test "each card gives its worker's machines, shifts and break" {
  tab = open_tab("/?roster=3")
  expect tab.texts(css(".name")) == ["Ada", "Bram", "Cleo", "Dov", "Edie"]
  expect tab.texts(css(".tally b")) == ["3/5", "3/6", "7/7", "2/6", "1/4"]
  expect tab.texts(css(".break b")) == ["1", "1", "1", "1", "2"]
  expect tab.count(css(`[aria-label="Trained on the spinner"]`)) == 1
  expect tab.count(css(`[aria-label="Trained on the loom and the spinner"]`)) == 4
}

test "a lamp is lit for each machine that has someone" {
  tab = open_tab("/?roster=3")
  expect tab.count(css(".lamps .lit[data-machine=loom]")) == 8
  expect tab.count(css(".lamps .lit[data-machine=spinner]")) == 8
  expect tab.count(css(`.lamps[aria-label="Nobody yet on the loom and the spinner"]`)) == 2
}

test "each end of the week has the other end shown beside it" {
  tab = open_tab("/")
  expect tab.count(css(".echo .machine")) == 2

  // Cleo has the loom on Sunday night, and Ada on Monday. The headings are the first row.
  expect tab.count(css("[role=row]:nth-child(4) .worker + .echo .machine")) == 1
  expect tab.count(css("[role=row]:nth-child(2) .echo:last-child .machine")) == 1
}

// `row` reads a square's label, which a sighted player never sees.
test "squares and cards are drawn with their own machines, each of which has its own symbol" {
  draft = chapters[7].draft()
  tab = open_tab("/?roster=8")
  for worker in draft.mill.workers() {
    for shift in shifts {
      if draft.ink.at(worker, shift) is :runs(machine) {
        expect tab.attribute(css("#square-{worker}-{shift} > .tile"), "data-machine")
          == machine.name
      }
    }

    for machine in Machine.all {
      symbol = css("[role=row]:nth-child({worker + 2}) .skills [data-machine={machine.name}]")
      expect tab.count(symbol) == Int(draft.mill.cards[worker].skills.has(machine))
    }
  }

  outlines = Machine.all.map(
    machine => tab.attribute(css(".stamp [data-machine={machine.name}] path:first-of-type"), "d")
  )
  expect Set.of(outlines).size == 4
}

test "a card shows when its worker has no room left for their shifts" {
  tab = open_tab("/?roster=1")
  for shift in [6, 7] { tab.right_click(square(0, shift)) }
  expect tab.count(css(".tally.stuck")) == 0
  tab.right_click(square(0, 8))
  expect tab.texts(css(".tally.stuck b")) == ["3/4"]
}

test "only those who can't take the stamp in hand fall back, and only a full count shows as met" {
  tab = open_tab("/?roster=3")
  expect tab.texts(css(".untrained .name")) == ["Dov"] and tab.count(css(".untrained .face")) == 1
  expect tab.texts(css(".tally.met b")) == ["7/7"]
  tab.click(each("Spinner", "Rest"))
  expect tab.count(css(".untrained")) == 0
}

test "the squares beyond the ends of the week are hatched like those that they repeat" {
  tab = open_tab("/?roster=3")
  expect workers_with(tab, ".worker + .echo.off") == ["Ada", "Dov"]
  expect workers_with(tab, ".echo.off:last-child") == ["Bram", "Cleo"]
  expect tab.count(css(".echo.off")) == 4
}

fn workers_with(tab: BrowserTab, selector: Str) -> List<Text> {
  tab.texts(css("[role=row]:has({selector}) .name"))
}
