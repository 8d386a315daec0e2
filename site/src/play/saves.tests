import random
import test_tabs { BrowserTab, css, open_blank_tab, open_tab, wait }
import ../playing { finish_by_hand, finish_by_hints, open_roster, start_again }
import ../reading { heading, on_show, places, row, rows, square, toasts, verdict }
import ../rules/mill { Worker }
import ../rules/week { Shift }
import ../storing {
  all_lost, all_stored, blank_row, blank_tab_with, cut_short, damage, junk, loom_rows, lost,
  old_save_of_one, old_save_of_three, old_save_text, progress_text, stored_text,
  tab_with_loom_under, unsaved,
}

with test_tabs

test "each roster keeps its own marks, and a later visit goes on with the last one" {
  tab = open_tab("/?roster=1")
  tab.click(square(1, 4))
  tab.visit("/?roster=2")
  expect row(tab, 1) == "...x--L---...." and tab.is_disabled("Undo")
  tab.right_click(square(1, 0))
  tab.visit("/")
  expect tab.address() == "/?roster=2" and row(tab, 1) == "-..x--L---...."
  tab.visit("/?roster=1")
  expect row(tab, 1) == "-L--Lx...xL-L-"
}

test "what's undone stays undone, and hints stay counted, after a reload" {
  tab = open_tab("/")
  for key in ["h", "h", "h", "h", "ctrl+z"] { tab.press(key) }
  tab.reload()
  expect places(tab) == "9 of 14 places filled."
  expect finish_by_hints(tab) == 8 and verdict(tab) == "You mended it with 6 hints."
}

test "two tabs share a roster, and neither undoes the other's work" {
  (one, other) = (open_tab("/?roster=1"), open_tab("/?roster=1"))
  one.click(square(1, 4))
  one.click("Hint")
  other.click(square(1, 6))
  expect row(one, 1) == "-L--LxLx.xL-L-" and row(other, 1) == row(one, 1)
  expect one.is_disabled("Undo") and one.count(css(".hint-text")) == 0
}

test "a tab on another roster leaves this one's undo alone" {
  (one, other) = (open_tab("/?roster=1"), open_tab("/?roster=2"))
  one.click(square(1, 4))
  other.click(square(2, 0))
  one.click("Undo")
  other.reload()
  expect row(one, 1) == "-L--.....xL-L-" and row(other, 2).starts_with("L")
}

test "saved marks that have been tampered with can't cover ink or break the page" {
  tab = open_tab("/?roster=1")
  tab.store(:local, "mill", old_save_text([
    ("1", progress_text(["BBBB..B......."])),
    ("2", progress_text(["?"])),
  ]))
  tab.reload()
  expect row(tab, 0).starts_with("L--LxxB")
  expect tab.texts(css(".warning-text")).first() == "Ada isn’t trained on the boiler."
  tab.visit("/?roster=2")
  expect tab.is_disabled("Start again")
}

test "the game goes on when the browser can't save" {
  tab = open_tab("/?roster=1")
  tab.set_storage_full(true)
  expect finish_by_hints(tab) == 10
}

test "what's redone is saved too" {
  tab = open_tab("/")
  tab.click(square(1, 4))
  tab.click("Undo")
  tab.click("Redo")
  tab.reload()
  expect row(tab, 1) == "-L--Lx...xL-L-"
}

test "marks that an earlier visit saved come back, each as the mark that it was" {
  saved = old_save_text(
    [("8", progress_text(["L.S.....V.B.*-"])), ("2", `{"was_mended":true}`)],
    last_opened: "8",
  )
  tab = blank_tab_with("mill", saved)
  tab.visit("/")
  expect tab.address() == "/?roster=8" and tab.texts(css("nav .mended")) == ["2"]
  expect row(tab, 0) == "LxSxxLxxVxBx*-"
}

test "a tab that slept through another's marks adds its stamp to them" {
  tab = open_tab("/?roster=1")
  theirs = progress_text([blank_row, "....L.L......."])
  (key, text) = each(("mill/1", theirs), ("mill", old_save_text([("1", theirs)])))
  tab.store(:local, key, text, is_heard: false)
  tab.click(square(2, 9))
  shown = [row(tab, 1), row(tab, 2)]
  tab.reload()
  expect [row(tab, 1), row(tab, 2)] == ["-L--LxLx.xL-L-", "--L-x..xxL---L"]
  expect shown == [row(tab, 1), row(tab, 2)]
}

type Press = stamp | hint | undo | redo_and_undo | start_again_and_undo

// What another tab does just before a press, and whether this one hears of it.
type Elsewhere = nothing | heard_stamp | missed_stamp

fn press(tab: BrowserTab, what: Press) {
  match what {
    :stamp => tab.right_click(square(0, 8))
    :hint => tab.press("h")
    :undo => tab.press("ctrl+z")
    :redo_and_undo => for key in ["ctrl+shift+z", "ctrl+z"] { tab.press(key) }
    :start_again_and_undo => if tab.is_enabled("Start again") {
      start_again(tab)
      tab.press("ctrl+z")
    }
  }
}

fn saved_marks(tab: BrowserTab) -> Sheet {
  Sheet.parse(json.decode<Progress>(stored_text(tab, "mill/1")).rows)
    else panic("the rows are damaged")
}

fn save_elsewhere(tab: BrowserTab, sheet: Sheet, is_heard: Bool) {
  text = progress_text([sheet.row_text(0), sheet.row_text(1), sheet.row_text(2)])
  tab.store(:local, "mill/1", text, is_heard: is_heard)
}

test "no press loses another tab's marks, and what shows is what's saved" {
  set_time_limit(120s)
  var rng = random.new(each(0..30))

  // These rests are all right, so no hint rubs one out.
  rests: List<(Worker, Shift)> = [(0, 6), (1, 5), (1, 7), (2, 6), (2, 7), (2, 8)]
  var theirs = List<(Worker, Shift)>()

  // There's something to undo and something to redo from the start.
  tab = open_tab("/?roster=1")
  for shift in [4, 6] { tab.click(square(1, shift)) }
  tab.click("Undo")
  for rest in rests {
    elsewhere = Elsewhere.all[rng.below(Elsewhere.all.size)]
    if elsewhere is not :nothing {
      var sheet = saved_marks(tab)
      sheet.set(rest.0, rest.1, :rest)
      save_elsewhere(tab, sheet, elsewhere is :heard_stamp)
      theirs.push(rest)
    }

    press(tab, Press.all[rng.below(Press.all.size)])
    expect theirs.all(((worker, shift)) => saved_marks(tab).at(worker, shift) is :rest)
  }

  press(tab, :stamp)
  shown = rows(tab)
  tab.reload()
  expect shown == rows(tab)
}

// Leaves the tab on roster 2, with a rest there and the loom on roster 1 turned into a `?`.
fn tab_with_first_roster_damaged() -> BrowserTab {
  tab = open_tab("/?roster=1")
  tab.click(square(1, 4))
  tab.visit("/?roster=2")
  tab.right_click(square(1, 0))
  damage(tab, "....L", "....?")
  tab
}

test "a save that can't be read gets a notice, and play and saving go on" {
  (key, notice) = each(("mill", all_lost), ("mill/1", lost))
  tab = tab_with_loom_under(key)
  expect toasts(tab).is_empty()
  cut_short(tab, key, is_heard: each(false, true))
  tab.reload()
  expect toasts(tab) == [notice] and places(tab) == "8 of 14 places filled."
  tab.click(square(1, 4))
  tab.reload()
  expect toasts(tab).is_empty() and places(tab) == "9 of 14 places filled."
}

test "a save that can't be read gets its notice at any address" {
  tab = blank_tab_with("mill", each("", "7", `{"rosters":7}`, `{"rosters":{"1":{"rows":[]}`))
  tab.visit(each("/", "/?roster=99", "/?roster=small-1"))
  wait(1s)
  expect toasts(tab).count(text => text == all_lost) == 1 and not toasts(tab).has(lost)
}

test "a bad value gets its notice at any address that leads to its roster, and at no other" {
  (address, count) = each(("/", 1), ("/?roster=99", 1), ("/?roster=small-1", 0))
  tab = blank_tab_with("mill", `{"rosters":{"1":{"rows":7}}}`)
  tab.visit(address)
  wait(1s)
  expect toasts(tab).count(text => text == lost) == count and not toasts(tab).has(all_lost)
}

test "marks that can't be read get a notice on their own roster, until there's a new one" {
  tab = tab_with_first_roster_damaged()
  tab.reload()
  expect toasts(tab).is_empty() and row(tab, 1) == "-..x--L---...."
  tab.visit("/?roster=1")
  expect toasts(tab) == [lost]
    and row(tab, 1) == "-L--.....xL-L-"
    and tab.is_disabled("Start again")
  tab.click(square(1, 6))
  tab.reload()
  expect toasts(tab).is_empty() and row(tab, 1) == "-L--.xLx.xL-L-"
}

test "the notice stays until it's dismissed, or another roster is opened" {
  tab = tab_with_first_roster_damaged()
  tab.click("1. A Ring of Tea")
  wait(1m)
  expect toasts(tab) == [lost]
  tab.back()
  expect toasts(tab).is_empty()
  tab.forward()
  tab.click("OK")
  expect toasts(tab).is_empty()
}

test "each roster whose marks can't be read gets its own notice" {
  bad = progress_text(["?"])
  tab = blank_tab_with("mill", old_save_text([("1", bad), ("2", bad)]))
  tab.visit("/?roster=1")
  tab.click("2. Round the Corner")
  expect toasts(tab) == [lost]
}

test "another tab's saves don't bring the notice back, or put away a hint on the blank roster" {
  other = tab_with_first_roster_damaged()
  tab = open_tab("/?roster=1")
  tab.click("OK")
  tab.click("Hint")
  other.right_click(square(1, 1))
  expect toasts(tab).is_empty() and tab.count(css(".hint-text")) == 1
}

test "an open page mends a save that goes bad, and gives no notice since nothing starts blank" {
  key = each("mill", "mill/1")
  tab = tab_with_loom_under(key)
  cut_short(tab, key, is_heard: each(false, true))
  tab.click(each(square(2, 9), "Hint", "2. Round the Corner"))
  expect toasts(tab).is_empty()
  tab.visit("/?roster=1")
  expect toasts(tab).is_empty() and row(tab, 1) == "-L--Lx...xL-L-"
}

test "damage that a tab slept through gets a notice only on the roster that's damaged" {
  tab = open_tab("/?roster=1")
  tab.click(square(1, 4))
  roster = each(1, 2)
  tab.store(:local, "mill/{roster}", each(`{"rows":["?"]}`, `{"hints_asked":-1}`), is_heard: false)
  tab.click("2. Round the Corner")
  expect toasts(tab) == if roster == 2 { [lost] } else { [] }
}

test "marks that go bad on the open roster don't vanish without a word" {
  tab = open_tab("/?roster=1")
  tab.click(square(1, 4))
  damage(tab, "....L", "....?", is_heard: each(false, true))
  tab.click(square(1, 6))
  expect toasts(tab) == [lost] and row(tab, 1) == "-L--.xLx.xL-L-"
}

test "if a save can be neither read nor replaced, marks still last until the page is closed" {
  (key, notice) = each(("mill", all_lost), ("mill/1", lost))
  tab = tab_with_loom_under(key)
  cut_short(tab, key)
  tab.set_storage_full(true)
  tab.reload()
  expect toasts(tab) == [unsaved, notice]
  tab.click(square(1, 4))
  tab.click("2. Round the Corner")
  tab.back()
  expect toasts(tab) == [unsaved] and row(tab, 1) == "-L--Lx...xL-L-"
}

test "rosters that differ only in their grade keep their own marks" {
  set_time_limit(120s)
  tab = open_tab("/?roster=small-foreman-1")
  wait(1s)
  for _ in 0..2 { tab.press("h") }
  marked = rows(tab)
  for other in ["small-1", "small-journeyman-1"] {
    open_roster(tab, "{other}")
    expect tab.is_disabled("Start again")
  }

  open_roster(tab, "small-foreman-1")
  tab.visit("/")
  wait(1s)
  expect tab.address() == "/?roster=small-foreman-1" and tab.is_enabled("Start again")
  expect rows(tab) == marked
}

fn tab_after_playing_three() -> BrowserTab {
  tab = open_blank_tab()
  open_roster(tab, "daily-2027-01-11")
  finish_by_hints(tab)
  open_roster(tab, "1")
  tab.click(square(1, 4))
  open_roster(tab, "2")
  tab.click("Hint")
  tab
}

test "a bad count of hints costs only its own roster, whichever page saved it" {
  set_time_limit(120s)
  tab = if each(true, false) {
    blank_tab_with("mill", old_save_of_three)
  } else {
    tab_after_playing_three()
  }

  damage(tab, `"hints_asked":1,`, `"hints_asked":-1,`)
  open_roster(tab, "1")
  expect places(tab) == "9 of 14 places filled." and toasts(tab).is_empty()
  for _ in 0..2 { tab.click(square(1, 4)) }
  open_roster(tab, "daily-2027-01-11")
  expect verdict(tab) == "You mended it with 25 hints." and toasts(tab).is_empty()
  open_roster(tab, "2")
  expect places(tab) == "6 of 14 places filled." and toasts(tab) == [lost]
}

test "a bad record of the last roster costs no marks" {
  tab = blank_tab_with("mill", old_save_of_one.replace(`"last_opened":"1"`, `"last_opened":7`))
  tab.visit("/")
  expect tab.address() == "/?roster=1" and places(tab) == "9 of 14 places filled."
  expect toasts(tab).is_empty()
}

test "a save that's cut short says that every roster starts blank" {
  tab = blank_tab_with("mill", old_save_of_one[..old_save_of_one.size - 20])
  tab.visit("/")
  expect places(tab) == "8 of 14 places filled." and toasts(tab) == [all_lost]
}

// Rosters 1 to 3 have each been mended once, and now have a rest in Bram's row at these shifts.
const rested = [4, 0, 2]

fn played(roster: Int) -> Text {
  var marks = Sheet {}
  marks.set(1, rested[roster - 1], :rest)
  marked = List.filled_by(roster + 2, worker => marks.row_text(Worker(worker)))
  progress_text(marked, hints_asked: 100 * roster, was_mended: true)
}

fn tab_with_three_played() -> BrowserTab {
  rosters = [1, 2, 3].map(roster => ("{roster}", played(roster)))
  blank_tab_with("mill", old_save_text(rosters, last_opened: "3"))
}

// Puts junk in place of one value, a few characters or all of the text.
fn spoiled(edit rng: random.Rng, text: Str) -> Text {
  filler = junk[rng.below(junk.size)]
  at = rng.below(text.size)
  match rng.below(4) {
    0 => filler
    1 => text.replace(["true", "00", `".............."`][rng.below(3)], filler)
    else => text[..at] + filler + text[min(at + rng.below(4), text.size)..]
  }
}

test "whatever damages one roster's progress, the others keep all of theirs and get no notice" {
  set_time_limit(240s)
  var rng = random.new(each(0..40))
  tab = tab_with_three_played()
  var order: List<Int> = [1, 2, 3]

  // Rubbing out a rest and making it again has this page save the roster.
  for roster in order.filter(_ => rng.chance(0.5)) {
    open_roster(tab, "{roster}")
    for _ in 0..2 { tab.right_click(square(1, rested[roster - 1])) }
  }

  open_roster(tab, "4")
  victim = 1 + rng.below(3)
  bad = spoiled(edit rng, played(victim))
  for key in tab.stored_keys(:local) {
    tab.store(:local, key, stored_text(tab, key).replace(played(victim), bad))
  }

  rng.shuffle(edit order)
  for roster in order {
    open_roster(tab, "{roster}")
    has_rest = row(tab, 1)[rested[roster - 1]] == '-'
    if roster != victim {
      expect has_rest and toasts(tab).is_empty() and tab.count(css(".mended[aria-current]")) == 1
      hints = 100 * roster + finish_by_hints(tab) / 2
      expect verdict(tab) == "You mended it with {hints} hints."
    } else if json.try_decode<Progress>(bad) is none {
      // Junk after the last of its values may leave it whole.
      expect toasts(tab) == if has_rest { [] } else { [lost] }
    }
  }
}

// Has `tab` hear of the writes that turned `before` into `after`.
fn deliver(tab: BrowserTab, before: Map<Text, Text>, after: Map<Text, Text>) {
  for key in Set.of(before.keys() + after.keys()) {
    if before.get(key) != after.get(key) { tab.store(:local, key, after.get(key)) }
  }
}

fn expect_alike(one: BrowserTab, other: BrowserTab) {
  expect on_show(one) == on_show(other)
  for button in ["Undo", "Redo"] { expect one.is_enabled(button) == other.is_enabled(button) }
}

// Real tabs each have a copy of the storage, and hear of each other's writes a moment later. Here
// they're in different browsers, so that the test can have both act before either has heard.
test "whatever a tab does on other rosters at the same instant, this one goes as if it were alone" {
  set_time_limit(240s)
  var rng = random.new(each(0..16))
  earlier = [none, some(old_save_of_one), some(old_save_of_three)][rng.below(3)]
  [one, other, alone] = ["one", "other", "alone"].map(name => open_blank_tab(browser: name))
    else panic("there are three")
  for tab in [one, other, alone] {
    tab.store(:local, "mill", earlier)
    tab.visit("/?roster=1")
  }

  other.visit("/?roster=2")
  for _ in 0..6 {
    before = (all_stored(one), all_stored(other))
    here = Press.all[rng.below(Press.all.size)]
    for tab in [one, alone] { press(tab, here) }
    match rng.below(3) {
      0 => other.visit("/?roster={2 + rng.below(2)}")
      1 => other.right_click(square(1, 0))
      else => press(other, Press.all[rng.below(Press.all.size)])
    }

    // The other tab's writes land last.
    after = (all_stored(one), all_stored(other))
    deliver(other, before.0, after.0)
    for tab in [one, other] { deliver(tab, before.1, after.1) }
    expect_alike(one, alone)
  }

  // The verdict has the count of hints.
  for tab in [one, alone] { tab.reload() }
  expect_alike(one, alone)
  for tab in [one, alone] { finish_by_hints(tab) }
  expect_alike(one, alone)
}

test "marks that couldn't be saved get a notice, which goes once they have been" {
  tab = open_tab("/?roster=1")
  tab.set_storage_full(true)
  tab.click(square(1, 4))
  expect toasts(tab) == [unsaved]
  tab.click("OK")
  expect toasts(tab).is_empty()
  tab.right_click(square(0, 8))
  expect toasts(tab) == [unsaved]
  tab.set_storage_full(false)
  tab.click(each(square(2, 9), "Hint", "2. Round the Corner"))
  expect toasts(tab).is_empty()
  tab.visit("/?roster=1")
  expect row(tab, 1) == "-L--Lx...xL-L-"
}

test "the old save's marks don't come back once they've been rubbed out or damaged here" {
  tab = tab_with_loom_under("mill")
  start_again(tab)
  is_damaged = each(false, true)
  if is_damaged { cut_short(tab, "mill/1") }
  tab.reload()
  expect places(tab) == "8 of 14 places filled."
  expect toasts(tab) == if is_damaged { [lost] } else { [] }
  expect tab.stored(:local, "mill") == old_save_of_one
}

test "an old save that's lost later costs no marks made since, and isn't called every roster" {
  tab = tab_with_loom_under("mill")
  tab.click(square(2, 9))
  cut_short(tab, "mill")
  tab.reload()
  expect places(tab) == "10 of 14 places filled." and toasts(tab).is_empty()
  tab.click("2. Round the Corner")
  expect toasts(tab) == [lost]
}

test "this page's own record of the last roster costs no marks if it's bad" {
  tab = tab_with_loom_under("mill/1")
  tab.store(:local, last_opened_key, each("", "99", `{`))
  tab.visit("/")
  expect places(tab) == "9 of 14 places filled." and toasts(tab).is_empty()
}

test "a roster that's mended in one tab gets its badge in another" {
  (one, other) = (open_tab("/?roster=1"), open_tab("/?roster=2"))
  finish_by_hints(one)
  expect other.texts(css("nav .mended")) == ["1"]
}

fn mended_loom(hints_asked: Int) -> Text {
  progress_text(loom_rows, hints_asked: hints_asked, was_mended: true)
}

test "a hint takes all of a roster's progress from the old save to its own key, and opening doesn't" {
  saved = old_save_text([("1", mended_loom(3))], last_opened: "1")
  tab = blank_tab_with("mill", saved)
  tab.visit("/?roster=1")
  expect tab.stored(:local, "mill/1") is none
  tab.click("Hint")
  expect tab.stored(:local, "mill/1") == mended_loom(4) and tab.stored(:local, "mill") == saved
  tab.store(:local, "mill", none)
  tab.reload()
  expect places(tab) == "9 of 14 places filled." and tab.texts(css("nav .mended")) == ["1"]
  finish_by_hand(tab, 1)
  expect verdict(tab) == "You mended it with 4 hints."
}

test "a roster whose marks can't be read keeps its badge and its hints, and a hint keeps the notice" {
  tab = blank_tab_with("mill/1", mended_loom(3).replace("L", "?"))
  tab.visit("/?roster=1")
  expect places(tab) == "8 of 14 places filled." and tab.texts(css("nav .mended")) == ["1"]
  expect toasts(tab) == [lost]
  tab.click("Hint")
  tab.reload()
  expect toasts(tab) == [lost]
  finish_by_hand(tab, 1)
  expect verdict(tab) == "You mended it with 4 hints."
  tab.reload()
  expect toasts(tab).is_empty()
}

test "a hint is counted on a roster whose progress can't be read at all, and keeps the notice" {
  bad = `{"hints_asked":-1}`
  (key, text) = each(("mill/1", bad), ("mill", old_save_text([("1", bad)])))
  tab = blank_tab_with(key, text)
  tab.visit("/?roster=1")
  tab.click("Hint")
  expect tab.stored(:local, "mill/1") == progress_text(["?"], hints_asked: 1, was_mended: false)
  tab.reload()
  expect toasts(tab) == [lost]
}

test "the notice for an old save that's cut short comes back until the player does something" {
  tab = blank_tab_with("mill", old_save_text([("1", mended_loom(3))], last_opened: "1"))
  cut_short(tab, "mill")
  tab.visit("/?roster=2")
  expect toasts(tab) == [all_lost]
  tab.click("OK")
  tab.reload()
  expect toasts(tab) == [all_lost]
  match each("mark", "Hint", "3. The New Spinner") {
    "mark" => tab.right_click(square(1, 0))
    button => tab.click(button)
  }

  tab.visit("/?roster=1")
  expect places(tab) == "8 of 14 places filled." and toasts(tab).is_empty()
}

test "an old save that's written back still has its damaged rosters as damaged" {
  tab = blank_tab_with("mill", old_save_text([("2", `{"hints_asked":-1}`), ("1", mended_loom(3))]))
  tab.visit("/?roster=1")
  cut_short(tab, "mill")
  tab.click("Hint")
  tab.visit("/?roster=2")
  expect toasts(tab) == [lost] and tab.texts(css("nav .mended")) == ["1"]
}

test "a count of hints that can go no higher stays there, and hints still show" {
  tab = blank_tab_with("mill/1", mended_loom(4294967295))
  tab.visit("/?roster=1")
  tab.click("Hint")
  expect tab.count(css(".hint-text")) == 1
  finish_by_hand(tab, 1)
  expect verdict(tab) == "You mended it with 4,294,967,295 hints." and toasts(tab).is_empty()
}

test "an address with leading zeros is the same roster, with the same marks" {
  tab = open_tab("/?roster=01")
  expect heading(tab) == "Roster 1 of 8"
  tab.click(square(1, 4))
  tab.visit("/?roster=1")
  expect places(tab) == "9 of 14 places filled."

  open_roster(tab, "small-001")
  expect heading(tab) == "Fresh roster no. 1" and places(tab) == "8 of 28 places filled."
  tab.right_click(square(0, 0))
  open_roster(tab, "small-1")
  expect row(tab, 0).starts_with("-")
}
