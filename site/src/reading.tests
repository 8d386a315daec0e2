// Helpers with which page tests find squares, and read back what the page shows.
import test_tabs { BrowserTab, css }

pub fn square(worker: Int, shift: Int) -> Text { css("#square-{worker}-{shift}") }

// A worker's row as the page shows it, with `x` for a blank that's hatched out.
pub fn row(tab: BrowserTab, worker: Int) -> Text { labels(tab, worker).map(letter).join("") }

pub fn rows(tab: BrowserTab) -> List<Text> { workers(tab).map(worker => row(tab, worker)) }

pub fn labels_called_wrong(tab: BrowserTab) -> List<Text> {
  workers(tab).flat_map(worker => labels(tab, worker)).filter(label => label.ends_with(", wrong"))
}

fn workers(tab: BrowserTab) -> List<Int> {
  crew = tab.count(css(".worker"))
  expect crew > 0
  List.filled_by(crew, worker => worker)
}

fn labels(tab: BrowserTab, worker: Int) -> List<Text> {
  List.filled_by(14, shift => tab.name_of(square(worker, shift)))
}

fn letter(label: Str) -> Text {
  holds = label.cut_text(": ").1 else ""
  match holds.strip_suffix(", wrong") else holds {
    "blank" => "."
    "ruled out" => "x"
    "rest" => "-"
    "on duty" => "*"
    "loom" => "L"
    "spinner" => "S"
    "dye vat" => "V"
    "boiler" => "B"
    else => panic("a square is labeled {label}")
  }
}

pub fn heading(tab: BrowserTab) -> Text { tab.texts(css("hgroup .kicker")).join("") }

pub fn places(tab: BrowserTab) -> Text { tab.texts(css(".progress b")).join("") }

pub fn is_finished(tab: BrowserTab) -> Bool { tab.count(css(".verdict")) == 1 }

// The slip's last sentence on a finished roster, which has the count of hints.
pub fn verdict(tab: BrowserTab) -> Text {
  tab.texts(css(".verdict")).join("").strip_prefix("The roster is back on the wall. ")
    else panic("the roster isn't finished")
}

// The newest comes first.
pub fn toasts(tab: BrowserTab) -> List<Text> {
  tab.texts(css(".toast")).map(text => text.cut_text("OK").0.trim())
}

// The sheet, the cards, the remarks, the slip and any notices.
pub fn on_show(tab: BrowserTab) -> List<Text> {
  rows(tab) + tab.texts(css(".worker, .remarks p, .slip, .toast"))
}
