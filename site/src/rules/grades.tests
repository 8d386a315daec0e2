import ../play/choice { Choice }
import ./samples { two_machine_mill }

fn grade_at(code: Str) -> Grade? {
  draft = (Choice.parse(code) else panic("{code} names no roster")).draft()
  of(draft.mill, draft.ink)
}

test "a roster's grade is the hardest kind of step that it can't do without" {
  set_time_limit(120s)
  expect grade_at("4") == :apprentice

  // The hints for the last two use groups, but workloads are enough.
  expect grade_at(each("1", "8", "medium-20")) == :journeyman
}

test "a roster that takes a group step is a foreman's" {
  set_time_limit(120s)
  expect grade_at(each("7", "medium-3", "large-9")) == :foreman
}

test "a sheet that steps don't finish has no grade" {
  expect of(two_machine_mill(), Sheet {}) is none
}
