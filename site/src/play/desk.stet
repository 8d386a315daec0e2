// The roster that's open, and the marks that the player has made on it.
import extra/undo
import ../puzzles/generate { Draft }
import ../rules/advice { Advice, advise }
import ../rules/cards
import ../rules/puzzle { Puzzle }
import ../rules/reasons { Move }
import ../rules/roster
import ../rules/sheet { Mark, Sheet, Square }
import ../rules/troubles
import ../rules/week { shifts }
import ./choice { Choice }

pub var chosen = Choice.chapter(0)
pub var puzzle = accepted(Choice.chapter(0).draft())

// The hint that's showing. It's about the sheet as it stands, so any change puts it away.
pub var hint: Advice? = none
pub var hints_asked = 0

var marks = Sheet {}
var history = undo.History<Sheet>.new()

pub live sheet = @puzzle.with_marks(@marks)
pub live is_finished = roster.is_finished(@puzzle.mill, @sheet)
pub live warnings = troubles.find(@puzzle.mill, @sheet)

pub live places_filled = shifts.sum(
  shift => @puzzle.mill.machines.count(
    machine => cards.is_taken(@puzzle.mill, @sheet, shift, machine)
  )
)

pub live is_untouched = @sheet == @puzzle.ink
pub live can_undo = @history.can_undo()
pub live can_redo = @history.can_redo()

fn accepted(draft: Draft) -> Puzzle {
  Puzzle.of(draft.mill, draft.ink) else panic("this roster has no single solution")
}

pub fn open(choice: Choice) {
  (@chosen, @puzzle) = (choice, accepted(choice.draft()))
  @marks = Sheet {}
  (@hint, @hints_asked) = (none, 0)
  @history.clear()
}

pub fn is_inked(square: Square) -> Bool { @puzzle.ink.holds(square) is not :blank }

pub fn write(square: Square, mark: Mark) { make_moves([Move { square, mark }]) }

fn make_moves(moves: [Move]) {
  if @is_finished { return }
  @hint = none
  @history.change(edit @marks, it => {
    for move in moves { it.put(move.square, move.mark) }
  })
}

pub fn start_again() {
  @hint = none
  @history.change(edit @marks, it => it = Sheet {})
}

pub fn take_back() {
  if @history.undo(edit @marks) { @hint = none }
}

pub fn do_again() {
  if @history.redo(edit @marks) { @hint = none }
}

pub fn ask_for_hint() {
  if @is_finished or @hint is not none { return }
  @hint = advise(@puzzle, @sheet)
  @hints_asked += 1
}

pub fn follow_hint() { make_moves((@hint else return).moves()) }

pub fn put_hint_away() { @hint = none }
