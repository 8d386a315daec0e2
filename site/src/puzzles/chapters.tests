import ../rules/hints
import ../rules/puzzle { Puzzle }
import ../rules/reasons { Reason }

test "every chapter has exactly one solution" {
  draft = chapters[each(0..chapters.size)].draft()
  expect Puzzle.of(draft.mill, draft.ink) is not none
}

fn reasons_for(title: Str) -> List<Reason> {
  draft =
    (chapters.first_where(chapter => chapter.title == title) else panic("no such chapter")).draft()
  var sheet = copy draft.ink, found = List<Reason>()
  while hints.next(draft.mill, sheet) is some(hint) {
    found.push(hint.reason)
    hint.apply(edit sheet)
  }

  found
}

test "a chapter calls for the reasoning that its story teaches" {
  expect reasons_for("Canteen Talk").any(reason => reason is :handover(_, _))
  expect reasons_for("Short-Handed")
    .any(reason => reason is :group(_, machines) and machines.size == 2)
  expect reasons_for("The Wet Week").any(reason => reason is :needs_shifts(_))
}
