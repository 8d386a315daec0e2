// Makes a puzzle from a seed. The same seed always gives the same puzzle, so it can be shared.
import random { Rng }
import ../rules/grades { Grade }
import ../rules/hints
import ../rules/mill { Break, Machine, Mill }
import ../rules/roster
import ../rules/sheet { Mark, Sheet, Square }
import ../rules/week { shifts }
import ./crew
import ./gossip

pub data Recipe {
  machines: List<Machine>,
  // There's a worker for each of these.
  breaks: List<Break>,
  remarks: Int,
  // How many of the hints, at least, have to be about a group of several machines.
  groups: Int = 0,
  // How many more squares can be read than are needed.
  spare_ink: Int = 0,
}

// A proposal, which becomes a puzzle once `Puzzle.of` has accepted it.
pub data Draft { mill: Mill, ink: Sheet, grade: Grade? = none }

pub fn generate(recipe: Recipe, seed: Int) -> Draft {
  var rng = random.new(seed)
  loop {
    if attempt(edit rng, recipe) is some(draft) { return draft }
  }
}

// Returns a mill, a finished roster for it, and that roster's worked squares in a random order.
pub fn draw_roster(edit rng: Rng, recipe: Recipe) -> (Mill, Sheet, List<Square>) {
  var (mill, full) = crew.hire(edit rng, recipe.machines, recipe.breaks)
  mill.remarks = gossip.overhear(edit rng, mill, full, recipe.remarks)
  var worked = worked_squares(mill, full)
  rng.shuffle(edit worked)
  (mill, full, worked)
}

fn attempt(edit rng: Rng, recipe: Recipe) -> Draft? {
  (mill, full, worked) = draw_roster(edit rng, recipe)
  var ink = enough_ink(mill, full, worked)
  if not suits(recipe, mill, ink) { return none }
  for square in worked {
    if ink.holds(square) is not :blank { _ = try_mark(recipe, mill, edit ink, square, :blank) }
  }

  var spare = recipe.spare_ink
  for square in worked {
    if spare == 0 or ink.holds(square) is not :blank { continue }
    if try_mark(recipe, mill, edit ink, square, full.holds(square)) { spare -= 1 }
  }

  Draft { mill, ink }
}

fn worked_squares(mill: Mill, full: Sheet) -> List<Square> {
  mill.workers().flat_map(worker => {
    shifts.filter(shift => full.works(worker, shift)).map(shift => Square { worker, shift })
  })
}

// Solves the puzzle by hints, and gives another square away whenever they run out.
fn enough_ink(mill: Mill, full: Sheet, worked: [Square]) -> Sheet {
  var ink = Sheet {}, known = hints.follow(mill, ink).end
  for square in worked {
    if known.holds(square) == full.holds(square) { continue }
    ink.put(square, full.holds(square))
    known.put(square, full.holds(square))
    known = hints.follow(mill, known).end
  }

  ink
}

// Changes a square of the ink, unless that would spoil the puzzle.
fn try_mark(recipe: Recipe, mill: Mill, edit ink: Sheet, square: Square, mark: Mark) -> Bool {
  was = ink.holds(square)
  ink.put(square, mark)
  if suits(recipe, mill, ink) { return true }
  ink.put(square, was)
  false
}

// Whether hints solve the puzzle, with enough of them about groups of machines.
fn suits(recipe: Recipe, mill: Mill, ink: Sheet) -> Bool {
  var sheet = copy ink, groups = 0
  while hints.next(mill, sheet) is some(hint) {
    if hint.reason is :group(_, machines) and machines.size > 1 { groups += 1 }
    hint.apply(edit sheet)
  }

  groups >= recipe.groups and roster.is_finished(mill, sheet)
}
