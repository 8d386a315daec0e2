import ./old_generator
import ./players { kinds_advised, puzzle_of, right_marks }
import ./sizes { MillSize }

// Whether these kinds of step are enough, which tells the grades apart without `grades.of`.
fn is_finished_by(draft: Draft, kinds: [Kind]) -> Bool {
  roster.is_finished(draft.mill, hints.follow(draft.mill, draft.ink, kinds).end)
}

test "each size and grade has its machines and workers, needs just its steps, and is half blank" {
  set_time_limit(120s)
  (size, machines, workers, most_ink) =
    each((MillSize.small, 2, 6, 14), (MillSize.medium, 3, 8, 21), (MillSize.large, 4, 11, 28))
  grade = each(Grade.all)
  draft = make(size.recipe(), grade, each(0, 1, 2, 4294967295))
  expect draft.mill.machines.size == machines and draft.mill.cards.size == workers
  expect draft.ink.rows.sum(row => row.count(mark => mark is not :blank)) <= most_ink
  expect is_finished_by(draft, [:plain]) == (grade is :apprentice)
  expect is_finished_by(draft, [:plain, :workload]) == (grade is not :foreman)
  expect is_finished_by(draft, [:plain, :workload, :group])
}

test "hints finish a graded puzzle from any right marks, with reasons that are within its grade" {
  set_time_limit(120s)
  (grade, allowed) = each(
    (Grade.apprentice, [Kind.plain].list()),
    (Grade.journeyman, [Kind.plain, :workload].list()),
    (Grade.foreman, [Kind.plain, :workload, :group].list()),
  )
  seed: u32 = each(3, 4, 5)
  puzzle = puzzle_of(make(each(MillSize.all).recipe(), grade, seed))
  var rng = random.new(seed)
  for _ in 0..10 {
    expect kinds_advised(puzzle, right_marks(edit rng, puzzle)).all(kind => allowed.has(kind))
  }
}

test "rosters with the same number have different crews" {
  recipe = MillSize.small.recipe()
  drafts = Grade.all.map(grade => make(recipe, grade, 1)) + [old_generator.make(:small, 1)]
  expect drafts.all(one => drafts.count(other => other.mill.cards == one.mill.cards) == 1)
}
