// The roster that's open.
import ../puzzles/generate { Draft }
import ../rules/puzzle { Puzzle }
import ./choice { Choice }

pub var chosen = Choice.chapter(0)
pub var puzzle = accepted(Choice.chapter(0).draft())

pub live sheet = @puzzle.ink

fn accepted(draft: Draft) -> Puzzle {
  Puzzle.of(draft.mill, draft.ink) else panic("this roster has no single solution")
}

pub fn open(choice: Choice) { (@chosen, @puzzle) = (choice, accepted(choice.draft())) }
