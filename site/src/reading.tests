// Helpers with which page tests find squares, read back the roster and what's saved, and start
// again.
import test_tabs { BrowserTab, css }

pub fn square(worker: Int, shift: Int) -> Text { css("#square-{worker}-{shift}") }

// A worker's row as the page shows it, with `x` for a blank that's hatched out.
pub fn row(tab: BrowserTab, worker: Int) -> Text {
  List.filled_by(14, shift => letter(tab.name_of(square(worker, shift)))).join("")
}

fn letter(label: Str) -> Text {
  match label.cut_text(": ").1 else "" {
    "blank" => "."
    "ruled out" => "x"
    "rest" => "-"
    "on duty" => "*"
    "loom" => "L"
    "spinner" => "S"
    "dye vat" => "V"
    "boiler" => "B"
    else => panic("a square is labeled {label}")
  }
}

pub fn all_stored(tab: BrowserTab) -> Map<Text, Text> {
  Map.of(tab.stored_keys(:local), key => (key, tab.stored(:local, key) else ""))
}

// The question's button has the same name as the toolbar's.
pub fn go_ahead(tab: BrowserTab) { tab.click(css("dialog button", text: "Start again")) }

pub fn start_again(tab: BrowserTab) {
  tab.click("Start again")
  go_ahead(tab)
}
