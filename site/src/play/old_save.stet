// The old save, in which earlier versions of the page kept everything. It stands for each roster
// that has nothing under its own key. It isn't copied to those keys, since a tab that was doing
// that could write over another's new marks.
import json { Json }
import storage
import ./choice { Choice }
import ./desk
import ./notices
import ./saved_progress { Progress }

// Each field knows a roster by its code. For one that's `unreadable`, `rosters` has only what would
// be written back in its place.
data Saved {
  last_opened: Text = "",
  rosters: Map<Text, Progress> = Map(),
  unreadable: Set<Text> = Set(),
}

Saved is Json { skip unreadable }

fn Saved.progress(self, code: Str) -> Progress? {
  if @unreadable.has(code) { none } else { @rosters.get(code) else Progress {} }
}

fn Saved.put(edit self, code: Str, found: Progress?) {
  @rosters[code] = saved_progress.for_writing(found)
  if found is none { @unreadable.add(code) } else { @unreadable.swap_remove(code) }
}

const key = "mill"

live slot = storage.slot(
  key,
  Saved {},
  from_text: parse,
  shows_notice: false,
  on.outside_change: desk.catch_up(),
)

// None of it can be read, so it seems to have no rosters. A page that was open before it went bad
// still has what it found there, and has lost nothing.
pub live is_lost = @slot.is_unreadable and @slot.found is none

pub live last_opened = @slot.value.last_opened

pub fn progress(choice: Choice) -> Progress? { @slot.value.progress(choice.code()) }

pub fn read_again() { @slot.read_again() }

// Has this page take a lost save for an empty one. That isn't written until the next `write_back`,
// since the slot's `set` saves nothing if its value hasn't changed.
pub fn give_up() { @slot.set(Saved {}) }

// If the stored text can't be read, this replaces it with whatever this page has in its place.
pub fn write_back() {
  if @slot.is_unreadable and @slot.found is some(found) {
    if not Storage.set(:local, key, json.encode(found)) { notices.tell_of_failure() }
  }
}

// It returns none if everything is lost.
fn parse(text: Str) -> Saved? {
  if json.try_decode<Saved>(text) is some(whole) and json.encode(whole) == text { return whole }

  // If it has been cut short, there's no telling which rosters are missing.
  if not text.ends_with(`}}`) and json.RawJson.read_json(text) is none { return none }

  saved = salvage(text)
  had_none = (text.cut_text(`"rosters":`).1 else "").trim().starts_with(`{}`)
  if saved.rosters.is_empty() and not had_none { none } else { saved }
}

// Damage may have left the text something other than JSON, so this finds each value by the name
// before it.
fn salvage(text: Str) -> Saved {
  var saved = Saved {}, rest = text[..]
  while rest.cut('"') is (name, some(after)) {
    rest = after
    value = after.strip_prefix(":") else continue
    if name == "last_opened" {
      saved.last_opened = json.try_decode<Text>(value.cut(',').0) else ""
    } else if Choice.parse(name) is not none {
      // Progress has no braces inside it.
      saved.put(name, saved_progress.parse(value.cut('}').0 + `}`))
    }
  }

  saved
}
