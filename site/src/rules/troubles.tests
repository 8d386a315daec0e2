import ./mill { Remark, Saying }
import ./samples {
  ada, bram, cleo, dov, edie, finn, sheet_of, two_machine_mill, two_machine_roster,
}
import ./sheet { Mark }

fn troubles_in(rows: List<Text>) -> List<Trouble> { find(two_machine_mill(), sheet_of(rows)) }

test "an empty sheet and a finished one have no troubles" {
  expect find(two_machine_mill(), Sheet {}) == []
  expect find(two_machine_mill(), two_machine_roster()) == []
}

test "each breach is reported once, with the squares that it's about" {
  expect troubles_in([".. S. .. .. .. .. .."]).first()
    == :untrained(Square { worker: ada, shift: 2 }, :spinner)
  expect troubles_in(["L. .. .. .. .. .. .L"]) == [:too_close(ada, 13, 0)]
  expect troubles_in(["L. .. .. .. .. .. ..", "L. .. .. .. .. .. .."]) == [:crowded(0, :loom)]
  expect troubles_in(["L. L. L. L. L. L. *."]) == [:too_many(ada)]
}

test "someone whose openings are too close together has no room for their shifts" {
  expect troubles_in([".. .. .. .. -- -- .."]) == [:no_room(ada)]
  expect troubles_in([".. .. .. .. .- -- .."]) == []
}

fn stranded(worker: Worker, shift: Shift) -> Trouble { :stranded_note(Square { worker, shift }) }

// Ada only knows the loom, so a note of hers has no machine wherever Bram is on it.
test "a note with no machine left is reported, unless it's too close to a shift or one too many" {
  monday = "L. .. .. .. .. .. .."
  expect troubles_in(["*. .. .. .. .. .. ..", monday]) == [stranded(ada, 0)]
  expect troubles_in(["*L .. .. .. .. .. ..", monday]) == [:too_close(ada, 0, 1)]
  expect troubles_in(["*. .. .. .. .. .. .*", monday]) == [:too_close(ada, 13, 0)]
  expect troubles_in(["*. L. L. L. L. L. ..", monday]) == [stranded(ada, 0)]
  expect troubles_in(["*. L. L. L. L. L. L.", monday]) == [:too_many(ada)]

  // A break that's cut short elsewhere in the week is no excuse.
  expect troubles_in(["*. .. LL .. .. .. ..", monday]) == [:too_close(ada, 4, 5), stranded(ada, 0)]
}

test "two notes that need the one free machine are each judged alone" {
  (monday, blank) = ("*. .. .. .. .. .. ..", ".. .. .. .. .. .. ..")
  expect troubles_in([monday, monday, blank, "S. .. .. .. .. .. .."]) == []
}

test "notes with no machine left come after every other trouble, by worker and then by shift" {
  blank = ".. .. .. .. .. .. .."
  expect troubles_in([
    ".. .* .. *. .. .. ..",
    ".. .L .. L. .. .. ..",
    "S. .. .. .. .. .. ..",
    "*. .. .. .. .. .. ..",
    blank,
    "-- -- -- -- -- -- --",
  ]) == [:no_room(finn), stranded(ada, 3), stranded(ada, 6), stranded(dov, 0)]
}

fn contradicted(says: Saying, rows: List<Text>) -> Bool {
  mill = two_machine_mill([Remark { giver: ada, taker: bram, says }])
  find(mill, sheet_of(rows)).has(:contradicts(0))
}

test "a remark is contradicted as soon as it can't come true, and no sooner" {
  blank = ".. .. .. .. .. .. .."
  sunday = ".. .. .. .. .. .. .L"
  expect contradicted(:ending(13), [blank, "-. .. .. .. .. .. .."])
  expect not contradicted(:ending(12), [blank, "-. .. .. .. .. .. .."])
  expect contradicted(:not_once, [sunday, "L. .. .. .. .. .. .."])
  expect not contradicted(:not_once, [sunday, "S. .. .. .. .. .. .."])
  expect contradicted(:always_to(:loom), [sunday, "S. .. .. .. .. .. .."])
  expect not contradicted(:always_to(:loom), [sunday])
  expect contradicted(:always_from(:loom), [".. .. .. .. .. .. -.", sunday])
  expect contradicted(:sometime(:loom), [".- .- .- .- .- .- .-", ".- .- .- .- .- .- .-"])
  expect not contradicted(:sometime(:loom), [".- .- .- .- .- .- .-", ".- .- .- .- .- .- .."])
}

test "a full sheet that isn't finished always has a trouble to show" (
  changes: List<(Square, Mark)>,
  remark: Remark,
) {
  mill = two_machine_mill(if max(remark.giver, remark.taker) <= finn { [remark] } else { [] })
  var sheet = two_machine_roster()
  for (square, mark) in changes {
    if mark is :rest | :runs(_) { sheet.set(square.worker, square.shift, mark) }
  }

  expect find(mill, sheet).is_empty() == roster.is_finished(mill, sheet)
}
