// The roster that's open, and the marks that the player has made on it.
import worker
import extra/undo
import widgets/dialog
import ../puzzles/draft { Draft }
import ../rules/advice { Advice, advise }
import ../rules/cards
import ../rules/mill { Machine }
import ../rules/progress
import ../rules/puzzle { Puzzle }
import ../rules/reasons { Move }
import ../rules/roll_call { RollCall }
import ../rules/roster
import ../rules/sheet { Mark, Sheet, Square }
import ../rules/troubles
import ../rules/week { Shift, shifts }
import ./choice { Choice }
import ./hand
import ./notices
import ./saves { SavedMarks }

// There's none until the first roster has opened, and meanwhile the page is headed as for roster 1.
pub var opened: Choice? = none
pub live chosen: Choice = @opened else :chapter(0)
pub var puzzle = accepted(Choice.chapter(0).draft())

// While a roster is being made, `puzzle` is still the last one, and mustn't be shown or changed.
pub var is_loading = true

// What the player has asked to see on the slip.
type Request = nothing | hint | roll_call(RollCall)

var request = Request.nothing
pub live hint: Advice? = if @request is :hint { advise(@puzzle, @marks) } else { none }
pub live called: RollCall? = if @request is :roll_call(call) { call } else { none }

// The sheet whose hint has been counted, until it changes. A press may leave the sheet as it was.
var counted_sheet: Sheet? = none

var marks = Sheet {}
var history = undo.History<Sheet>.new()

pub live sheet = @puzzle.with_marks(@marks)
pub live is_finished = roster.is_finished(@puzzle.mill, @sheet)
pub live warnings = troubles.find(@puzzle.mill, @sheet)

pub live places_filled = shifts.sum(
  shift => @puzzle.mill.machines.count(
    machine => cards.is_taken(@puzzle.mill, @sheet, shift, machine)
  )
)

pub live hints_asked = Int(saves.progress(@chosen)?.hints_asked else 0)
pub live is_untouched = @sheet == @puzzle.ink
pub live can_undo = @history.can_undo()
pub live can_redo = @history.can_redo()

fn accepted(draft: Draft) -> Puzzle {
  Puzzle.of(draft.mill, draft.ink, draft.grade)
    else panic("this roster has no single solution, or another grade")
}

pub action open(choice: Choice) {
  restart if running

  @is_loading = true
  put_away()
  notices.withdraw_loss()
  draft = if choice is :chapter(_) {
    choice.draft()
  } else {
    await worker.run(() => choice.draft()) else choice.draft()
  }

  saved = saves.switch_to(choice)
  (@opened, @puzzle, @is_loading) = (choice, accepted(draft), false)
  load_marks(saved)
  hand.reset()
}

// Another tab has saved something. If it was this roster, Undo mustn't wipe out that tab's work.
pub fn catch_up() {
  // While a roster is being opened, `chosen` is still the last one, whose notice mustn't show.
  if @is_loading { return }
  saved = saves.marks(@chosen)
  if saved.sheet != @marks { load_marks(saved) }
}

fn load_marks(saved: SavedMarks) {
  if saved.loss is some(loss) { notices.tell_of_loss(loss) }
  @marks = saved.sheet
  put_away_if_outdated()
  @counted_sheet = none
  @history.clear()
}

// Any change to the sheet puts the hint away, or the next one would show without being asked for.
// A roll call follows the marks until they finish the roster.
fn put_away_if_outdated() {
  if @request is :hint or @is_finished { put_away() }
}

fn marks_changed() {
  put_away_if_outdated()
  if @counted_sheet != @sheet { @counted_sheet = none }
  saves.save_marks(@chosen, @puzzle.mill, @marks, @is_finished)
}

pub fn is_inked(square: Square) -> Bool { @puzzle.ink.holds(square) is not :blank }

pub fn write(square: Square, mark: Mark) {
  saves.sync()
  make_moves([Move { square, mark }])
}

fn make_moves(moves: [Move]) {
  if @is_finished { return }
  @history.change(edit @marks, it => progress.make(edit it, moves))
  marks_changed()
}

pub action ask_to_start_again() {
  skip if running

  is_sure = await dialog.confirm(
    "Rub out all your marks on this roster?",
    accept: "Start again",
    decline: "Keep them",
    is_destructive: true,
  )

  if is_sure { start_again() }
}

// It's public so that app.stet's claim can name it.
pub fn start_again() {
  saves.sync()
  @history.change(edit @marks, it => it = Sheet {})
  marks_changed()
}

pub fn take_back() {
  saves.sync()
  if @history.undo(edit @marks) { marks_changed() }
}

pub fn do_again() {
  saves.sync()
  if @history.redo(edit @marks) { marks_changed() }
}

pub fn ask_for_hint() {
  saves.sync()
  if @hint is not none { return }

  // There's no advice only once the roster is finished.
  found = advise(@puzzle, @marks) else return
  hand.look_at(found.moves()[0].square)
  @request = :hint
  if @counted_sheet is none {
    @counted_sheet = @sheet
    saves.count_hint(@chosen)
  }
}

pub fn follow_hint() {
  saves.sync()
  make_moves((@hint else return).moves())
}

pub fn put_away() { @request = :nothing }

// Calling a shift a second time closes its roll call.
pub fn call_roll(shift: Shift) {
  // It isn't saved, and so can't add to the count of hints either.
  claim never uses Storage.set

  if @is_finished or @called?.shift == shift { return put_away() }
  @request = :roll_call(RollCall(@puzzle.mill, @sheet, shift))
}

pub fn switch_machine(machine: Machine, is_on: Bool) {
  claim never uses Storage.set

  if edit @request is :roll_call(call) { call.switch(@puzzle.mill, machine, is_on) }
}
