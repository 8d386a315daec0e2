// What the book and the generators give.
import ../rules/grades { Grade }
import ../rules/mill { Mill }
import ../rules/sheet { Sheet }

// A proposal, which becomes a puzzle once `Puzzle.of` has accepted it.
pub data Draft { mill: Mill, ink: Sheet, grade: Grade? = none }
