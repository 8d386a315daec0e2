import ../rules/week { shift_count }
import ./players { puzzle_of, right_marks }

test "every size gives puzzles that leave most of the roster to be found" {
  set_time_limit(120s)
  size = each(MillSize.small, MillSize.medium, MillSize.large)
  puzzle = puzzle_of(make(size, each(0..12)))
  mill = puzzle.mill
  inked = mill.workers().sum(worker => puzzle.ink.shifts_worked(worker))
  expect mill.cards.size == size.recipe().breaks.size and mill.remarks.size == size.recipe().remarks
  expect inked < mill.machines.size * shift_count * 2 / 3
}

test "hints finish a puzzle from wherever a player has got to without a mistake" {
  set_time_limit(120s)
  size = each(MillSize.small, MillSize.medium, MillSize.large)
  seed = each(0..12)
  puzzle = puzzle_of(make(size, seed))
  var rng = random.new(seed)
  for _ in 0..20 {
    sheet = puzzle.with_marks(right_marks(edit rng, puzzle))
    expect roster.is_finished(puzzle.mill, hints.follow(puzzle.mill, sheet).end)
  }
}
