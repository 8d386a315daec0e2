// What the browser keeps between visits.
import json { Json }
import storage
import ../rules/grades { Grade }
import ../rules/mill { Mill }
import ../rules/sheet { Sheet }
import ./choice { Choice }
import ./desk

// `rows` has only the player's own marks. `was_mended` stays true if they start again.
pub data Progress is Json { rows: List<Text> = [], hints_asked: u32 = 0, was_mended: Bool = false }

// This stands in for progress that can't be read. Its marks can't be either, until there's a new
// one.
const damaged = Progress { rows: ["?"] }

// Both fields know a roster by its code.
data Saved is Json { last_opened: Text = "", rosters: Map<Text, Progress> = Map() }

live store = storage.slot("mill", Saved {}, from_text: parse, on.outside_change: desk.catch_up())

// Damage may have left the text something other than JSON, so this finds each value by the name
// before it. If the list of rosters has lost an end, there's no telling which are missing.
fn parse(text: Str) -> Saved? {
  if json.try_decode<Saved>(text) is none and not has_both_ends(text) { return none }

  var saved = Saved {}, rest = text[..]
  while rest.cut('"') is (name, some(after)) {
    rest = after
    value = after.strip_prefix(":") else continue
    if name == "last_opened" {
      saved.last_opened = json.try_decode<Text>(value.cut(',').0) else ""
    } else if Choice.parse(name) is not none {
      // Progress has no braces inside it.
      saved.rosters[name] = parse_progress(value.cut('}').0 + `}`)
    }
  }

  saved
}

fn has_both_ends(text: Str) -> Bool {
  rosters = text.cut_text(`"rosters":`).1 else return false
  rosters.trim().starts_with(`{`)
    and (text.ends_with(`}}`) or json.RawJson.read_json(text) is not none)
}

// JSON would read a null, an empty record or a misspelled `rows` as a roster with no marks.
fn parse_progress(text: Str) -> Progress {
  if text.contains("null") or (text.has('[') and not text.contains(`"rows"`)) { return damaged }
  found = json.try_decode<Progress>(text) else return damaged
  if found == Progress {} { damaged } else { found }
}

pub live last_opened: Choice = Choice.parse(@store.value.last_opened) else :chapter(0)

// The grade that fresh rosters are to have. It's kept apart, so that no trouble with it can cost
// anyone their marks.
live grade_store = storage.slot("mill-grade", "")

pub live grade: Grade = Grade.from_name(@grade_store.value) else :journeyman

pub fn choose_grade(chosen: Grade) { @grade_store.set(chosen.name) }

// A tab that's frozen, or kept for the Back button, doesn't hear what other tabs save. If it has
// missed anything, this has the desk catch up.
pub fn read_again() {
  @store.read_again()
  @grade_store.read_again()
}

pub fn progress(choice: Choice) -> Progress {
  @store.value.rosters.get(choice.code()) else Progress {}
}

// A page that was open before the save went bad still has what it found there, and has lost
// nothing.
pub live is_all_lost = @store.is_unreadable and @store.found is none

// There are none if this roster's marks can't be read, or the whole save can't be.
pub fn marks(choice: Choice) -> Sheet? {
  if @is_all_lost { return none }
  Sheet.parse(progress(choice).rows)
}

pub fn note_opened(choice: Choice) { @store.change(saved => saved.last_opened = choice.code()) }

pub fn note_hint(choice: Choice) {
  @store.change(saved => {
    edit kept = saved.rosters.get_or_insert(choice.code(), Progress {})
    kept.hints_asked = kept.hints_asked.checked_add(1) else kept.hints_asked
  })
}

pub fn note_marks(choice: Choice, mill: Mill, sheet: Sheet, is_finished: Bool) {
  @store.change(saved => {
    edit kept = saved.rosters.get_or_insert(choice.code(), Progress {})
    kept.rows = mill.workers().map(worker => sheet.row_text(worker))
    kept.was_mended = kept.was_mended or is_finished
  })
}
