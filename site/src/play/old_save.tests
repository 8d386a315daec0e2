import test_tabs { css, wait }
import ../playing { finish_by_hand, start_again }
import ../reading { places, row, square, toasts, verdict }
import ../storing {
  all_lost, blank_tab_with, cut_short, junk, lost, mended_loom, old_save_of_one, old_save_of_three,
  old_save_text, progress_text, tab_with_loom_under,
}

with test_tabs

test "marks that an earlier visit saved come back, each as the mark that it was" {
  saved = old_save_text(
    [("8", progress_text(["L.S.....V.B.*-"])), ("2", `{"was_mended":true}`)],
    last_opened: "8",
  )
  tab = blank_tab_with("mill", saved)
  tab.visit("/")
  expect tab.address() == "/?roster=8" and tab.texts(css("nav .mended")) == ["2"]
  expect row(tab, 0) == "LxSxxLxxVxBx*-"
}

test "a hint takes all of a roster's progress from the old save to its own key, and opening doesn't" {
  saved = old_save_text([("1", mended_loom(3))], last_opened: "1")
  tab = blank_tab_with("mill", saved)
  tab.visit("/?roster=1")
  expect tab.stored(:local, "mill/1") is none
  tab.click("Hint")
  expect tab.stored(:local, "mill/1") == mended_loom(4) and tab.stored(:local, "mill") == saved
  tab.store(:local, "mill", none)
  tab.reload()
  expect places(tab) == "9 of 14 places filled." and tab.texts(css("nav .mended")) == ["1"]
  finish_by_hand(tab, 1)
  expect verdict(tab) == "You mended it with 4 hints."
}

test "the old save's marks don't come back once they've been rubbed out or damaged here" {
  tab = tab_with_loom_under("mill")
  start_again(tab)
  is_damaged = each(false, true)
  if is_damaged { cut_short(tab, "mill/1") }
  tab.reload()
  expect places(tab) == "8 of 14 places filled."
  expect toasts(tab) == if is_damaged { [lost] } else { [] }
  expect tab.stored(:local, "mill") == old_save_of_one
}

test "a bad record of the last roster costs no marks" {
  tab = blank_tab_with("mill", old_save_of_one.replace(`"last_opened":"1"`, `"last_opened":7`))
  tab.visit("/")
  expect tab.address() == "/?roster=1" and places(tab) == "9 of 14 places filled."
  expect toasts(tab).is_empty()
}

test "an old save that's written back still has its damaged rosters as damaged" {
  tab = blank_tab_with("mill", old_save_text([("2", `{"hints_asked":-1}`), ("1", mended_loom(3))]))
  tab.visit("/?roster=1")
  cut_short(tab, "mill")
  tab.click("Hint")
  tab.visit("/?roster=2")
  expect toasts(tab) == [lost] and tab.texts(css("nav .mended")) == ["1"]
}

test "a save that's cut short says that every roster starts blank" {
  tab = blank_tab_with("mill", old_save_of_one[..old_save_of_one.size - 20])
  tab.visit("/")
  expect places(tab) == "8 of 14 places filled." and toasts(tab) == [all_lost]
}

test "a save that can't be read gets its notice at any address" {
  tab = blank_tab_with("mill", each("", "7", `{"rosters":7}`, `{"rosters":{"1":{"rows":[]}`))
  tab.visit(each("/", "/?roster=99", "/?roster=small-1"))
  wait(1s)
  expect toasts(tab).count(text => text == all_lost) == 1 and not toasts(tab).has(lost)
}

test "the notice for an old save that's cut short comes back until the player does something" {
  tab = blank_tab_with("mill", old_save_text([("1", mended_loom(3))], last_opened: "1"))
  cut_short(tab, "mill")
  tab.visit("/?roster=2")
  expect toasts(tab) == [all_lost]
  tab.click("OK")
  tab.reload()
  expect toasts(tab) == [all_lost]
  match each("mark", "Hint", "3. The New Spinner") {
    "mark" => tab.right_click(square(1, 0))
    button => tab.click(button)
  }

  tab.visit("/?roster=1")
  expect places(tab) == "8 of 14 places filled." and toasts(tab).is_empty()
}

test "an old save that's lost later costs no marks made since, and isn't called every roster" {
  tab = tab_with_loom_under("mill")
  tab.click(square(2, 9))
  cut_short(tab, "mill")
  tab.reload()
  expect places(tab) == "10 of 14 places filled." and toasts(tab).is_empty()
  tab.click("2. Round the Corner")
  expect toasts(tab) == [lost]
}

test "damage at any place in one roster's text leaves the others, and the last roster, as they were" {
  good = json.decode<Saved>(old_save_of_three)
  for victim, kept in good.rosters {
    text = json.encode(kept)
    for at in 0..text.size {
      for filler in junk {
        bad = text[..at] + filler + text[at + 1..]
        saved = parse(old_save_of_three.replace(text, bad)) else panic("{bad} lost everything")
        expect saved.last_opened == "2"
        expect good.rosters.all((code, other) => code == victim or saved.progress(code) == other)
        expect saved.rosters.has(victim)
        found = saved.progress(victim)
        expect found is none or found?.rows.size == kept.rows.size or bad.contains("[]")
      }
    }
  }
}

test "a bad value is found in a save that someone has laid out or put in another order" {
  text = json.pretty(`{"rosters":{"1":{"hints_asked":3},"2":{"hints_asked":-1}},"last_opened":7}`)
  saved = parse(text) else panic("it lost everything")
  expect saved.rosters.keys() == ["1", "2"] and saved.last_opened == ""
  expect saved.progress("1") == Progress { hints_asked: 3 } and saved.progress("2") is none
}

test "an old save whose rosters have gone isn't taken for one that never had any" {
  text = each(`{}`, `{"last_opened":"1"}`, `{"last_opened":"1","rosters":null}`)
  expect parse(text) is none
}

expect parse(`{"last_opened":7,"rosters":{}}`) == Saved {}

expect parse(old_save_of_three.replace(`"rosters":{`, "?"))
  == json.try_decode<Saved>(old_save_of_three)
