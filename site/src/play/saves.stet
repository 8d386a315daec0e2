// What the browser keeps between visits. Its storage has no lock, so a tab may write over what
// another has only just saved. So each roster has a key of its own, which only its own tabs write.
import json { Json }
import storage
import widgets/toasts
import ../puzzles/chapters { chapters }
import ../rules/grades { Grade }
import ../rules/mill { Mill }
import ../rules/sheet { Sheet }
import ./choice { Choice }
import ./desk

// `rows` has only the player's own marks. `was_mended` stays true if they start again.
pub data Progress { rows: List<Text> = [], hints_asked: u32 = 0, was_mended: Bool = false }
pub Progress is Json { is_saved = true }

// This stands in for progress that can't be read. Its marks can't be either, until there's a new
// one.
const damaged = Progress { rows: ["?"] }

// JSON would read a null, an empty record or a misspelled `rows` as a roster with no marks.
fn parse_progress(text: Str) -> Progress? {
  if text.contains("null") or (text.has('[') and not text.contains(`"rows"`)) { return none }
  found = try json.try_decode<Progress>(text)
  if found == Progress {} { none } else { found }
}

// The old save, in which earlier versions of the page kept everything. It stands for each roster
// that has nothing under its own key. It isn't copied to those keys, since a tab that was doing
// that could write over another's new marks. Both fields know a roster by its code.
data Saved is Json { last_opened: Text = "", rosters: Map<Text, Progress> = Map() }

const old_save_key = "mill"

live old_save = storage.slot(
  old_save_key,
  Saved {},
  from_text: parse_old_save,
  shows_notice: false,
  on.outside_change: desk.catch_up(),
)

// A page that was open before it went bad still has what it found there, and has lost nothing.
live is_old_save_lost = @old_save.is_unreadable and @old_save.found is none

// Damage may have left the text something other than JSON, so this finds each value by the name
// before it. It returns none if everything is lost.
fn parse_old_save(text: Str) -> Saved? {
  if json.try_decode<Saved>(text) is some(whole) and json.encode(whole) == text { return whole }

  // If it has been cut short, there's no telling which rosters are missing.
  if not text.ends_with(`}}`) and json.RawJson.read_json(text) is none { return none }

  var saved = Saved {}, rest = text[..]
  while rest.cut('"') is (name, some(after)) {
    rest = after
    value = after.strip_prefix(":") else continue
    if name == "last_opened" {
      saved.last_opened = json.try_decode<Text>(value.cut(',').0) else ""
    } else if Choice.parse(name) is not none {
      // Progress has no braces inside it.
      saved.rosters[name] = parse_progress(value.cut('}').0 + `}`) else damaged
    }
  }

  had_none = (text.cut_text(`"rosters":`).1 else "").trim().starts_with(`{}`)
  if saved.rosters.is_empty() and not had_none { none } else { saved }
}

const roster_prefix = "mill/"
const last_opened_key = "mill-last"

fn key_of(choice: Choice) -> Text { roster_prefix + choice.code() }

// What this tab has of a roster's own key. `text` is what the key last held, and `progress` is
// ahead of that if it couldn't be saved, or if the text has gone bad since.
data Record { text: Text? = none, progress: Progress? = none, is_ahead: Bool = false }

var records = Map<Text, Record>()
var opened: Choice? = none

live other_tabs = storage.watch(roster_prefix, on.outside_change: read_rosters())

fn record(choice: Choice) -> Record { @records.get(choice.code()) else Record {} }

pub fn last_opened() -> Choice {
  Choice.parse(Storage.get(:local, last_opened_key) else @old_save.value.last_opened)
    else :chapter(0)
}

// The grade that fresh rosters are to have. It's kept apart, so that no trouble with it can cost
// anyone their marks.
live grade_store = storage.slot("mill-grade", "")

pub live grade: Grade = Grade.from_name(@grade_store.value) else :journeyman

pub fn choose_grade(chosen: Grade) { @grade_store.set(chosen.name) }

// A tab that's frozen, or kept for the Back button, doesn't hear what other tabs save. If it has
// missed anything, this has the desk catch up.
pub fn read_again() {
  read_rosters()
  @old_save.read_again()
  @grade_store.read_again()

  // The slot's own `set` would do nothing, since its value hasn't changed.
  if @old_save.is_unreadable and @old_save.found is some(found) {
    _ = write(old_save_key, json.encode(found))
  }
}

// The book's rosters are read for their badges.
fn read_rosters() {
  for index in 0..chapters.size { read_roster(:chapter(index)) }
  if @opened is some(choice) { read_roster(choice) }
}

pub fn read_roster(choice: Choice) {
  text = Storage.get(:local, key_of(choice))
  if text == record(choice).text { return }
  found = match text {
    none => Record {}
    some(saved) => match parse_progress(saved) {
      // The roster that's open still has its marks, so they needn't be lost.
      none if @opened == choice => Record { text, progress: progress(choice), is_ahead: true }
      parsed => Record { text, progress: parsed else damaged }
    }
  }

  @records[choice.code()] = found
  if @opened == choice { desk.catch_up() }
}

pub fn progress(choice: Choice) -> Progress {
  record(choice).progress else @old_save.value.rosters.get(choice.code()) else Progress {}
}

fn is_lost_with_old_save(choice: Choice) -> Bool {
  @is_old_save_lost and record(choice).progress is none
}

pub fn is_all_lost() -> Bool {
  @is_old_save_lost and not Storage.keys(:local).any(key => key.starts_with(roster_prefix))
}

// There are none if this roster's marks can't be read.
pub fn marks(choice: Choice) -> Sheet? {
  if is_lost_with_old_save(choice) { return none }
  Sheet.parse(progress(choice).rows)
}

pub fn note_opened(choice: Choice) {
  // The player has been told by now, and isn't told again on every roster.
  if is_lost_with_old_save(choice) { @old_save.set(Saved {}) }
  if @opened is some(left) and record(left).is_ahead { save(left, progress(left)) }
  @opened = choice
  _ = write(last_opened_key, choice.code())
}

pub fn note_hint(choice: Choice) {
  claim before Storage.set(_, key, _) { key == key_of(choice) }

  kept = progress(choice)
  hints_asked = kept.hints_asked.checked_add(1) else kept.hints_asked
  save(choice, Progress { ..kept, hints_asked })
}

pub fn note_marks(choice: Choice, mill: Mill, sheet: Sheet, is_finished: Bool) {
  claim before Storage.set(_, key, _) { key == key_of(choice) }

  kept = progress(choice)
  rows = mill.workers().map(worker => sheet.row_text(worker))
  save(choice, Progress { ..kept, rows, was_mended: kept.was_mended or is_finished })
}

fn save(choice: Choice, kept: Progress) {
  text = json.encode(kept)
  @records[choice.code()] = if write(key_of(choice), text) {
    Record { text, progress: kept }
  } else {
    Record { ..record(choice), progress: kept, is_ahead: true }
  }

  if not @records.any((_, it) => it.is_ahead) { @has_failure_to_tell = false }
}

fn write(key: Str, text: Str) -> Bool {
  is_written = Storage.set(:local, key, text)
  if not is_written { @has_failure_to_tell = true }
  is_written
}

// The notice stays until it's dismissed, or everything has been saved after all.
var has_failure_to_tell = false

task tell_of_failure {
  run while @has_failure_to_tell

  _ = await toasts.show_with_button(
    "Your changes couldn't be saved on this device.",
    "OK",
    kind: :error,
    duration: 0s,
  )
  @has_failure_to_tell = false
}
