// One roster's progress, as it's saved. Wherever a `Progress?` is none, it couldn't be read.
import json { Json }

// `rows` has only the player's own marks. `was_mended` stays true if they start again.
pub data Progress { rows: List<Text> = [], hints_asked: u32 = 0, was_mended: Bool = false }
pub Progress is Json { is_saved = true }

// JSON would read a null, an empty record or a misspelled `rows` as a roster with no marks.
pub fn parse(text: Str) -> Progress? {
  if text.contains("null") or (text.has('[') and not text.contains(`"rows"`)) { return none }
  found = try json.try_decode<Progress>(text)
  if found == Progress {} { none } else { found }
}

// Progress that couldn't be read may have to be written again, as when a hint is counted. It's then
// given a row that isn't one, so that its notice keeps coming until there's a new mark.
pub fn for_writing(progress: Progress?) -> Progress { progress else Progress { rows: ["?"] } }

test "marks that have gone from a roster's text aren't taken for a roster with none" {
  text = each(`{}`, `{"rows":null,"hints_asked":2}`, `{"rowz":["L............."],"hints_asked":2}`)
  expect parse(text) is none
}

expect parse(`{"rows":["L............."],"newer":7}`)?.rows == ["L............."]
