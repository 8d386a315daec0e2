import random
import ../rules/hints
import ../rules/puzzle { Puzzle }
import ../rules/reasons { Reason }
import ../rules/roster
import ../rules/sheet { Square }
import ../rules/troubles
import ../rules/week { shifts }
import ./players { puzzle_of, right_marks }

test "every chapter has exactly one solution" {
  draft = chapters[each(0..chapters.size)].draft()
  expect Puzzle.of(draft.mill, draft.ink) is not none
}

test "hints finish every chapter from wherever a player has got to without a mistake" {
  set_time_limit(120s)
  puzzle = puzzle_of(chapters[each(0..chapters.size)].draft())
  var rng = random.new(0)
  for _ in 0..50 {
    sheet = puzzle.with_marks(right_marks(edit rng, puzzle))
    expect roster.is_finished(puzzle.mill, hints.follow(puzzle.mill, sheet).end)
  }
}

fn reasons_for(title: Str) -> List<Reason> {
  draft =
    (chapters.first_where(chapter => chapter.title == title) else panic("no such chapter")).draft()
  var sheet = copy draft.ink, found = List<Reason>()
  while hints.next(draft.mill, sheet) is some(hint) {
    found.push(hint.reason)
    hint.apply(edit sheet)
  }

  found
}

test "a chapter calls for the reasoning that its story teaches" {
  expect reasons_for("Canteen Talk").any(reason => reason is :handover(_, _))
  expect reasons_for("Short-Handed")
    .any(reason => reason is :group(_, machines) and machines.size == 2)
  expect reasons_for("The Wet Week").any(reason => reason is :needs_shifts(_))
}

test "the book has 37 squares where a first note's only warning is that it has no machine left" {
  set_time_limit(120s)
  var found = 0
  for chapter in chapters {
    draft = chapter.draft()
    for worker in draft.mill.workers() {
      for shift in shifts {
        if draft.ink.at(worker, shift) is not :blank { continue }
        var sheet = copy draft.ink
        sheet.set(worker, shift, :duty)
        if troubles.find(draft.mill, sheet) == [:stranded_note(Square { worker, shift })] {
          found += 1
        }
      }
    }
  }

  expect found == 37
}
