// Helpers with which page tests write saves, damage them and read them back. They spell a save out
// for themselves, so that the tests notice if the page's own format changes.
import json
import test_tabs { BrowserTab, open_blank_tab }
import ./reading { square }

pub const lost = "Your saved marks couldn’t be read, so this roster starts blank."
pub const all_lost = "Your saved marks couldn’t be read, so every roster starts blank."
pub const unsaved = "Your changes couldn't be saved on this device."

pub const blank_row = ".............."

// These two were copied from a browser, after play with the page of 2027-01-09.
pub const old_save_of_one = `{"last_opened":"1","rosters":{"1":{"rows":["..............","....L.........",".............."],"hints_asked":0,"was_mended":false}}}`
pub const old_save_of_three = `{"last_opened":"2","rosters":{"daily-2027-01-11":{"rows":["......S.......","..L........L.L",".S...S...V...S","V.V.V.V.V.V.V.","...S....S..S..","L....L.L.L....","....L..S......","........L.S.S."],"hints_asked":25,"was_mended":true},"1":{"rows":["..............","....L.........",".............."],"hints_asked":0,"was_mended":false},"2":{"rows":[],"hints_asked":1,"was_mended":false}}}`

pub const junk = ["", "-", "7", "?", "null", "1e99", `"`, ",", ":", "[", "]", `{`, `}`, `}}`, `\`]

// One roster's progress. The fields that aren't given are left out.
pub fn progress_text(rows: List<Text>, hints_asked: Int? = none, was_mended: Bool? = none) -> Text {
  var fields: List<Text> = [field("rows", json.encode(rows))]
  if hints_asked is some(count) { fields.push(field("hints_asked", "{count}")) }
  if was_mended is some(was) { fields.push(field("was_mended", "{was}")) }
  object(fields)
}

// Roster 1 has been mended once, and now has just the loom on Bram's Wednesday day shift.
pub fn mended_loom(hints_asked: Int) -> Text {
  progress_text(
    [blank_row, "....L.........", blank_row],
    hints_asked: hints_asked,
    was_mended: true,
  )
}

// Each roster is given as its code and the text of its progress.
pub fn old_save_text(rosters: List<(Text, Text)>, last_opened: Text? = none) -> Text {
  var fields = List<Text>()
  if last_opened is some(code) { fields.push(field("last_opened", json.encode(code))) }
  fields.push(field("rosters", object(rosters.map(((code, text)) => field(code, text)))))
  object(fields)
}

fn field(name: Str, value: Str) -> Text { "\"{name}\":{value}" }

fn object(fields: [Text]) -> Text { "\{" + fields.join(",") + `}` }

pub fn blank_tab_with(key: Str, text: Str) -> BrowserTab {
  tab = open_blank_tab()
  tab.store(:local, key, text)
  tab
}

// Opens roster 1, whose loom is in the old save or under the roster's own key.
pub fn tab_with_loom_under(key: Str) -> BrowserTab {
  tab = if key == "mill" { blank_tab_with(key, old_save_of_one) } else { open_blank_tab() }
  tab.visit("/?roster=1")
  if key != "mill" { tab.click(square(1, 4)) }
  tab
}

pub fn stored_text(tab: BrowserTab, key: Str) -> Text {
  tab.stored(:local, key) else panic("nothing is saved under {key}")
}

pub fn all_stored(tab: BrowserTab) -> Map<Text, Text> {
  Map.of(tab.stored_keys(:local), key => (key, stored_text(tab, key)))
}

pub fn cut_short(tab: BrowserTab, key: Str, is_heard: Bool = false) {
  text = stored_text(tab, key)
  tab.store(:local, key, text[..text.size - 20], is_heard: is_heard)
}

// Changes one piece of what's saved, under whichever key it is.
pub fn damage(tab: BrowserTab, good: Str, bad: Str, is_heard: Bool = true) {
  [key] = tab.stored_keys(:local).filter(key => stored_text(tab, key).contains(good))
    else panic("{good} should be saved in one place")
  tab.store(:local, key, stored_text(tab, key).replace(good, bad), is_heard: is_heard)
}
