// What the browser keeps between visits.
import json { Json }
import storage
import ../rules/grades { Grade }
import ../rules/mill { Mill }
import ../rules/sheet { Sheet }
import ./choice { Choice }
import ./desk

// `rows` has only the player's own marks. `was_mended` stays true if they start again.
pub data Progress is Json { rows: List<Text> = [], hints_asked: u32 = 0, was_mended: Bool = false }

// Both fields know a roster by its code.
data Saved is Json { last_opened: Text = "", rosters: Map<Text, Progress> = Map() }

live store = storage.slot("mill", Saved {}, on.outside_change: desk.catch_up())

pub live last_opened: Choice = Choice.parse(@store.value.last_opened) else :chapter(0)

// The grade that fresh rosters are to have. It's kept apart, so that no trouble with it can cost
// anyone their marks.
live grade_store = storage.slot("mill-grade", "")

pub live grade: Grade = Grade.from_name(@grade_store.value) else :journeyman

pub fn choose_grade(chosen: Grade) { @grade_store.set(chosen.name) }

// A tab that's frozen, or kept for the Back button, doesn't hear what other tabs save. If it has
// missed anything, this has the desk catch up.
pub fn read_again() {
  @store.read_again()
  @grade_store.read_again()
}

pub fn progress(choice: Choice) -> Progress {
  @store.value.rosters.get(choice.code()) else Progress {}
}

// There are none if this roster's marks can't be read, or the whole save can't be. A page that was
// open before the save went bad still has what it found there, and has lost nothing.
pub fn marks(choice: Choice) -> Sheet? {
  if @store.is_unreadable and @store.found is none { return none }
  Sheet.parse(progress(choice).rows)
}

pub fn note_opened(choice: Choice) { @store.change(saved => saved.last_opened = choice.code()) }

pub fn note_hint(choice: Choice) {
  @store.change(saved => {
    edit kept = saved.rosters.get_or_insert(choice.code(), Progress {})
    kept.hints_asked = kept.hints_asked.checked_add(1) else kept.hints_asked
  })
}

pub fn note_marks(choice: Choice, mill: Mill, sheet: Sheet, is_finished: Bool) {
  @store.change(saved => {
    edit kept = saved.rosters.get_or_insert(choice.code(), Progress {})
    kept.rows = mill.workers().map(worker => sheet.row_text(worker))
    kept.was_mended = kept.was_mended or is_finished
  })
}
