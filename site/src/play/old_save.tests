import ../storing { junk, old_save_of_three }

test "damage at any place in one roster's text leaves the others, and the last roster, as they were" {
  good = json.decode<Saved>(old_save_of_three)
  for victim, kept in good.rosters {
    text = json.encode(kept)
    for at in 0..text.size {
      for filler in junk {
        bad = text[..at] + filler + text[at + 1..]
        saved = parse(old_save_of_three.replace(text, bad)) else panic("{bad} lost everything")
        expect saved.last_opened == "2"
        expect good.rosters.all((code, other) => code == victim or saved.progress(code) == other)
        expect saved.rosters.has(victim)
        found = saved.progress(victim)
        expect found is none or found?.rows.size == kept.rows.size or bad.contains("[]")
      }
    }
  }
}

test "a bad value is found in a save that someone has laid out or put in another order" {
  text = json.pretty(`{"rosters":{"1":{"hints_asked":3},"2":{"hints_asked":-1}},"last_opened":7}`)
  saved = parse(text) else panic("it lost everything")
  expect saved.rosters.keys() == ["1", "2"] and saved.last_opened == ""
  expect saved.progress("1") == Progress { hints_asked: 3 } and saved.progress("2") is none
}

test "an old save whose rosters have gone isn't taken for one that never had any" {
  text = each(`{}`, `{"last_opened":"1"}`, `{"last_opened":"1","rosters":null}`)
  expect parse(text) is none
}

expect parse(`{"last_opened":7,"rosters":{}}`) == Saved {}

expect parse(old_save_of_three.replace(`"rosters":{`, "?"))
  == json.try_decode<Saved>(old_save_of_three)
