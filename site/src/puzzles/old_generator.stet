// The generator from before rosters had grades. Nothing on the page leads to it, and only old
// addresses like `medium-20` and `2027-01-08` reach it, which have to give what they always have.
// New rosters come from graded.stet.
import random { Rng }
import ../rules/hints
import ../rules/mill { Mill }
import ../rules/roster
import ../rules/sheet { Mark, Sheet, Square }
import ./draft { Draft }
import ./sizes { MillSize }

// How many more squares can be read than are needed.
table spare_ink(size: MillSize) -> Int {
  :small  => 2
  :medium => 1
  :large  => 0
}

pub fn make(size: MillSize, seed: Int) -> Draft {
  var rng = random.new(seed)
  loop {
    if attempt(edit rng, size) is some(draft) { return draft }
  }
}

fn attempt(edit rng: Rng, size: MillSize) -> Draft? {
  (mill, full, worked) = size.recipe().draw_roster(edit rng)
  var ink = enough_ink(mill, full, worked)
  if not suits(mill, ink) { return none }
  for square in worked {
    if ink.holds(square) is not :blank { _ = try_mark(mill, edit ink, square, :blank) }
  }

  var spare = spare_ink(size)
  for square in worked {
    if spare == 0 or ink.holds(square) is not :blank { continue }
    if try_mark(mill, edit ink, square, full.holds(square)) { spare -= 1 }
  }

  Draft { mill, ink }
}

// Solves the puzzle by hints, and gives another square away whenever they run out.
fn enough_ink(mill: Mill, full: Sheet, worked: [Square]) -> Sheet {
  var ink = Sheet {}, known = hints.follow(mill, ink).end
  for square in worked {
    if known.holds(square) == full.holds(square) { continue }
    ink.put(square, full.holds(square))
    known.put(square, full.holds(square))
    known = hints.follow(mill, known).end
  }

  ink
}

// Changes a square of the ink, unless that would spoil the puzzle.
fn try_mark(mill: Mill, edit ink: Sheet, square: Square, mark: Mark) -> Bool {
  was = ink.holds(square)
  ink.put(square, mark)
  if suits(mill, ink) { return true }
  ink.put(square, was)
  false
}

// Whether hints solve the puzzle, with at least one of them about a group of machines.
fn suits(mill: Mill, ink: Sheet) -> Bool {
  var sheet = copy ink, has_group = false
  while hints.next(mill, sheet) is some(hint) {
    if hint.reason is :group(_, machines) and machines.size > 1 { has_group = true }
    hint.apply(edit sheet)
  }

  has_group and roster.is_finished(mill, sheet)
}
