// The roster that's open, and the marks that the player has made on it.
import extra/undo
import ../puzzles/generate { Draft }
import ../rules/cards
import ../rules/puzzle { Puzzle }
import ../rules/sheet { Mark, Sheet, Square }
import ../rules/troubles
import ../rules/week { shifts }
import ./choice { Choice }

pub var chosen = Choice.chapter(0)
pub var puzzle = accepted(Choice.chapter(0).draft())

var marks = Sheet {}
var history = undo.History<Sheet>.new()

pub live sheet = @puzzle.with_marks(@marks)
pub live warnings = troubles.find(@puzzle.mill, @sheet)

pub live places_filled = shifts.sum(
  shift => @puzzle.mill.machines.count(
    machine => cards.is_taken(@puzzle.mill, @sheet, shift, machine)
  )
)

pub live is_untouched = @sheet == @puzzle.ink
pub live can_undo = @history.can_undo()
pub live can_redo = @history.can_redo()

fn accepted(draft: Draft) -> Puzzle {
  Puzzle.of(draft.mill, draft.ink) else panic("this roster has no single solution")
}

pub fn open(choice: Choice) {
  (@chosen, @puzzle) = (choice, accepted(choice.draft()))
  @marks = Sheet {}
  @history.clear()
}

pub fn is_inked(square: Square) -> Bool { @puzzle.ink.holds(square) is not :blank }

pub fn write(square: Square, mark: Mark) {
  @history.change(edit @marks, it => it.put(square, mark))
}

pub fn start_again() { @history.change(edit @marks, it => it = Sheet {}) }

pub fn take_back() { @history.undo(edit @marks) }

pub fn do_again() { @history.redo(edit @marks) }
