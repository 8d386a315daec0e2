import ../rules/sheet { Sheet }
import ./players { kinds_advised, puzzle_of }

fn day(text: Str) -> Date { Date.parse(text) else panic("{text} isn't a date") }

test "each day has a half-blank Mill Floor, whose hints are just as hard as its day of the week" {
  set_time_limit(120s)
  (date, expected) = each(
    ("2027-01-11", Grade.apprentice),
    ("2027-01-12", Grade.apprentice),
    ("2027-01-13", Grade.journeyman),
    ("2027-01-14", Grade.journeyman),
    ("2027-01-15", Grade.journeyman),
    ("2027-01-16", Grade.foreman),
    ("2027-01-17", Grade.foreman),
    ("2027-01-18", Grade.apprentice),
    ("2027-12-31", Grade.journeyman),
    ("2028-01-01", Grade.foreman),
    ("2028-02-29", Grade.apprentice),
    ("0000-01-01", Grade.foreman),
    ("1969-12-30", Grade.apprentice),
    ("9999-12-31", Grade.journeyman),
  )
  draft = make(day(date))
  expect draft.grade == expected
  expect draft.mill.machines.size == 3 and draft.mill.cards.size == 8
  expect draft.ink.rows.sum(row => row.count(mark => mark is not :blank)) <= 21

  kinds = kinds_advised(puzzle_of(draft), Sheet {})
  match expected {
    :apprentice => expect kinds.all(kind => kind is :plain)
    :journeyman => expect kinds.has(:workload) and not kinds.has(:group)
    :foreman => expect kinds.has(:group)
  }
}

test "each day for three weeks has a crew of its own" {
  set_time_limit(120s)
  crews = day("2027-01-11").through(day("2027-01-31")).map(date => make(date).mill.cards)
  expect Set.of(crews).size == 21
}
