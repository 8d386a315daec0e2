// Keeps each roster's progress between visits. The browser's storage has no lock, so a tab may
// write over what another has only just saved. So each roster has a key of its own, which only its
// own tabs write.
import json
import storage
import ../puzzles/chapters { chapters }
import ../rules/mill { Mill }
import ../rules/sheet { Sheet }
import ./choice { Choice }
import ./chosen_grade
import ./desk
import ./notices { Loss }
import ./old_save
import ./saved_progress { Progress, for_writing }

const roster_prefix = "mill/"
const last_opened_key = "mill-last"

fn key_of(choice: Choice) -> Text { roster_prefix + choice.code() }

// What this tab has of a roster's own key. `text` is what the key last held, and `progress` is
// ahead of that if it couldn't be saved, or if the text has gone bad since.
data Record { text: Text?, progress: Progress?, is_ahead: Bool = false }

// A roster that has no record goes by the old save.
var records = Map<Text, Record>()

live other_tabs = storage.watch(roster_prefix, on.outside_change: read_rosters())

fn record(choice: Choice) -> Record? { @records.get(choice.code()) }

fn text_last_seen(choice: Choice) -> Text? { (try record(choice)).text }

pub fn progress(choice: Choice) -> Progress? {
  if record(choice) is some(own) { own.progress } else { old_save.progress(choice) }
}

// What a roster starts from. If there's a loss to tell of, the sheet is blank.
pub data SavedMarks { sheet: Sheet = Sheet {}, loss: Loss? = none }

pub fn marks(choice: Choice) -> SavedMarks {
  if not is_lost_with_old_save(choice)
      and progress(choice) is some(kept)
      and Sheet.parse(kept.rows) is some(sheet) {
    return SavedMarks { sheet }
  }

  is_all_lost =
    old_save.is_lost and not Storage.keys(:local).any(key => key.starts_with(roster_prefix))
  SavedMarks { loss: if is_all_lost { Loss.every_roster } else { Loss.this_roster } }
}

fn is_lost_with_old_save(choice: Choice) -> Bool { old_save.is_lost and record(choice) is none }

pub fn last_opened() -> Choice {
  Choice.parse(Storage.get(:local, last_opened_key) else old_save.last_opened) else :chapter(0)
}

// Each press that may save something begins with this. A tab that's frozen, or kept for the Back
// button, doesn't hear what other tabs save.
pub fn sync() {
  read_again()
  old_save.write_back()
}

// If the open roster has changed, this has the desk catch up. It's public so that app.stet's claims
// can name it.
pub fn read_again() {
  claim never uses Storage.set

  read_rosters()
  old_save.read_again()
  chosen_grade.read_again()
}

// The book's rosters are read for their badges.
fn read_rosters() {
  for index in 0..chapters.size { read_roster(:chapter(index)) }
  if desk.opened is some(choice) { read_roster(choice) }
}

fn read_roster(choice: Choice) {
  text = Storage.get(:local, key_of(choice))
  if text == text_last_seen(choice) { return }
  is_open = desk.opened == choice
  if text is some(saved) {
    parsed = saved_progress.parse(saved)
    @records[choice.code()] = if parsed is none and is_open {
      // The roster that's open still has its marks, so they needn't be lost.
      Record { text, progress: progress(choice), is_ahead: true }
    } else {
      Record { text, progress: parsed }
    }
  } else {
    _ = @records.swap_remove(choice.code())
  }

  if is_open { desk.catch_up() }
}

// Leaves the roster that the desk still has open, and returns the marks of the one that it's about
// to open.
pub fn switch_to(choice: Choice) -> SavedMarks {
  sync()
  read_roster(choice)
  found = marks(choice)

  // The player is about to be told, and isn't told again on every roster. This comes after the
  // sync, so the text stays until the next one, and a reload before that tells them again.
  if is_lost_with_old_save(choice) { old_save.give_up() }
  if desk.opened is some(left) { save_if_ahead(left) }
  _ = write(last_opened_key, choice.code())
  found
}

pub fn count_hint(choice: Choice) {
  claim before Storage.set(_, key, _) { key == key_of(choice) }

  kept = for_writing(progress(choice))
  hints_asked = kept.hints_asked.checked_add(1) else kept.hints_asked
  save(choice, Progress { ..kept, hints_asked })
}

pub fn save_marks(choice: Choice, mill: Mill, sheet: Sheet, is_finished: Bool) {
  claim before Storage.set(_, key, _) { key == key_of(choice) }

  kept = progress(choice) else Progress {}
  rows = mill.workers().map(worker => sheet.row_text(worker))
  save(choice, Progress { ..kept, rows, was_mended: kept.was_mended or is_finished })
}

fn save_if_ahead(choice: Choice) {
  if record(choice) is some(own) and own.is_ahead { save(choice, for_writing(own.progress)) }
}

fn save(choice: Choice, kept: Progress) {
  text = json.encode(kept)
  @records[choice.code()] = if write(key_of(choice), text) {
    Record { text, progress: kept }
  } else {
    Record { text: text_last_seen(choice), progress: kept, is_ahead: true }
  }

  if not @records.any((_, it) => it.is_ahead) { notices.withdraw_failure() }
}

fn write(key: Str, text: Str) -> Bool {
  is_written = Storage.set(:local, key, text)
  if not is_written { notices.tell_of_failure() }
  is_written
}
