// Links and saved marks know a roster only by its code. If one of these tests fails, the change
// would give old links another roster and put saved marks on it, so don't just update the answers.
import codec
import sha256
import test_tabs { css, open_tab, wait }
import ../puzzles/players { puzzle_of }
import ../reading { row }
import ../rules/mill { Card, Remark }
import ../words/quotes

fn draft_for(code: Str) -> Draft {
  (Choice.parse(code) else panic("{code} names no roster")).draft()
}

// For each worker, their ink, their solved row and their card. Then the remarks, in order.
fn printed(code: Str) -> List<Text> {
  puzzle = puzzle_of(draft_for(code))
  puzzle.mill.workers().map(worker => {
    solved = puzzle.solution.row_text(worker).replace("-", ".")
    "{puzzle.ink.row_text(worker)} {solved} {card_text(puzzle.mill.cards[worker])}"
  }) + puzzle.mill.remarks.map(remark_text)
}

fn card_text(card: Card) -> Text {
  "{card.skills.map(machine => "{machine.letter}").join("")}, {card.shifts} shifts, break {card.min_break}"
}

fn remark_text(remark: Remark) -> Text {
  says = match remark.says {
    :ending(shift) => "ending {shift}"
    :sometime(machine) => "sometime {machine.letter}"
    :always_to(machine) => "always to {machine.letter}"
    :always_from(machine) => "always from {machine.letter}"
    :not_once => "not once"
  }

  "{remark.giver} to {remark.taker}: {says}"
}

fn fingerprint(codes: [Text]) -> Text {
  codec.hex(sha256.sha256(codes.flat_map(code => printed(code)).join("\n"))[..8])
}

test "a small roster's link always gives the same ink, solution, cards and remarks" {
  expect printed("small-1") == [
    "........L..... .S.L..S.L..L.S LS, 6 shifts, break 1",
    ".........S.... ....S....S..S. S, 3 shifts, break 2",
    "......L.....L. L.S...L.S.S.L. LS, 6 shifts, break 1",
    ".............. .L..L......... L, 2 shifts, break 2",
    "S.........L... S.L..L.L..L... LS, 5 shifts, break 1",
    ".......S.L.... ...S.S.S.L.S.L LS, 6 shifts, break 1",
    "5 to 1: ending 3",
    "3 to 4: always to L",
    "0 to 5: sometime S",
    "2 to 0: not once",
  ]
}

test "a medium roster's link always gives the same ink, solution, cards and remarks" {
  expect printed("medium-20") == [
    ".V.V......L... .V.V..V...L... LV, 4 shifts, break 1",
    ".............. .S.L.S..S..S.S LS, 6 shifts, break 1",
    ".............V .....V.V.V.V.V V, 5 shifts, break 1",
    ".............. S..S..S..S.... S, 4 shifts, break 2",
    "..V.....V..... L.V.L.L.V.V.L. LV, 7 shifts, break 1",
    "....S..S..S... V.S.S..S..S.S. SV, 6 shifts, break 1",
    ".............L .L..V..L.L.L.L LV, 6 shifts, break 1",
    ".....L........ ..L..L..L...V. LV, 4 shifts, break 2",
    "0 to 2: sometime V",
    "4 to 6: ending 6",
    "6 to 1: not once",
    "2 to 7: sometime V",
    "6 to 2: ending 4",
  ]
}

test "a large roster's link always gives the same ink, solution, cards and remarks" {
  expect printed("large-300") == [
    "L........L.... L.....L..L.... LV, 3 shifts, break 2",
    ".............. ..B.B.B...B.B. B, 5 shifts, break 1",
    "....L.......L. .L..L.....L.L. LS, 4 shifts, break 1",
    ".............. .V.V..V.V..V.V V, 6 shifts, break 1",
    ".............. ..S..S..B..S.. SB, 4 shifts, break 2",
    "S...........S. S..S.V.S.S..S. SV, 6 shifts, break 1",
    ".............. .B.B.B.B.V.B.B VB, 7 shifts, break 1",
    ".............. .S..S.S.S.S..S S, 6 shifts, break 1",
    "...L....L..... ...L....L....L L, 3 shifts, break 2",
    "B............. B.L..L.L.B.L.. LB, 6 shifts, break 1",
    "..........V... V.V.V..V..V.V. LV, 6 shifts, break 1",
    "10 to 0: not once",
    "9 to 0: sometime L",
    "3 to 6: ending 8",
    "1 to 6: always to B",
    "7 to 4: always from S",
    "4 to 1: not once",
  ]
}

test "a date always gives the same ink, solution, cards and remarks" {
  expect printed("2027-01-08") == [
    ".............. V.V.V.V...V.V. LV, 6 shifts, break 1",
    "...V.......V.. .V.V.V.V.V.V.V SV, 7 shifts, break 1",
    "......S..L.... ..S...S..L..L. LS, 4 shifts, break 2",
    ".L..S......L.. .L..S..L.S.L.L LS, 6 shifts, break 1",
    "...L.......... S..L.L..V..S.. LSV, 5 shifts, break 1",
    "......L.L..... L...L.L.L..... LS, 4 shifts, break 1",
    "..L....S..L... ..L....S..L..S LS, 4 shifts, break 2",
    ".S............ .S.S.S..S.S.S. LS, 6 shifts, break 1",
    "1 to 6: not once",
    "0 to 1: ending 12",
    "6 to 4: sometime S",
    "7 to 2: always from S",
    "4 to 7: always to S",
  ]
}

test "a graded roster's link always gives the same ink, solution, cards and remarks" {
  set_time_limit(120s)
  expect printed("medium-foreman-20") == [
    "......L....... V.L.V.L..L..V. LV, 6 shifts, break 1",
    "..........V... S.V.S.V.V.V.L. LSV, 7 shifts, break 1",
    ".V............ .V...L...V.... LV, 3 shifts, break 2",
    ".....S.....L.. .L.S.S.S...L.S LS, 6 shifts, break 1",
    ".............. L..L...L..S.S. LS, 5 shifts, break 1",
    "....L......... ..S.L.S.L.L..L LS, 6 shifts, break 1",
    ".............. ...V...V.S.V.V SV, 5 shifts, break 1",
    ".S............ .S...V..S..S.. SV, 4 shifts, break 2",
    "1 to 5: sometime L",
    "5 to 4: ending 13",
    "7 to 2: not once",
    "5 to 3: always to S",
    "6 to 0: always from V",
  ]
}

test "the first seeds of each size and grade, and the farthest, give what they always have" {
  set_time_limit(120s)
  (start, print) = each(
    ("small-apprentice", "d5b5e25448170da1"),
    ("small-journeyman", "06adcb33ca964190"),
    ("small-foreman", "91c6799f14d4fb44"),
    ("medium-apprentice", "c818a34606cff6df"),
    ("medium-journeyman", "efdb3098c6348047"),
    ("medium-foreman", "f851fe79e2c10db5"),
    ("large-apprentice", "def63e9e8a4cf604"),
    ("large-journeyman", "e72148a2dbc64c3a"),
    ("large-foreman", "6f4b5f6f40eaf949"),
  )
  expect fingerprint([0, 1, 2, 3, 4, 4294967295].map(seed => "{start}-{seed}")) == print
}

test "a week of daily rosters, and the farthest dates, give what they always have" {
  set_time_limit(120s)
  expect fingerprint(List.filled_by(7, day => "daily-2027-01-{11 + day}")) == "15726ba3c21dfd77"
  expect fingerprint(["daily-0000-01-01", "daily-2028-02-29", "daily-9999-12-31"])
    == "790c42ba20f831ba"
}

// A change to the hints may alter only one roster in many.
test "the first seeds of each size, and the farthest, give what they always have" {
  set_time_limit(120s)
  expect fingerprint(List.filled_by(40, seed => "small-{seed}")) == "6cfac6099dadb99f"
  expect fingerprint(List.filled_by(20, seed => "medium-{seed}")) == "2750f6b6d5d049d4"
  expect fingerprint(List.filled_by(10, seed => "large-{seed}")) == "343ce2af1af04a9b"
  expect fingerprint([
    "small-999999", "medium-4294967295", "1969-12-31", "2028-02-29", "9999-12-31",
  ]) == "ee41387f731ad5a8"
}

test "the book's rosters keep their numbers" {
  expect fingerprint(List.filled_by(8, index => "{index + 1}")) == "85bcd41cf3e6aa4f"
}

// The tests above run as native code, but a player's roster is made by JavaScript, in a worker.
test "the page makes the same rosters" with test_tabs {
  set_time_limit(120s)
  code = each(
    "small-1",
    "medium-4294967295",
    "large-300",
    "2027-01-08",
    "daily-2027-01-16",
    "small-apprentice-0",
    "medium-journeyman-1",
    "large-foreman-4294967295",
  )
  draft = draft_for(code)
  tab = open_tab("/?roster={code}")
  wait(1s)
  for worker in draft.mill.workers() {
    expect row(tab, worker).replace("x", ".") == draft.ink.row_text(worker)
  }

  expect tab.texts(css(".tally b")).map(tally => "{tally.cut('/').1 else ""}")
    == draft.mill.cards.map(card => "{card.shifts}")
  expect tab.texts(css(".remarks q")) == draft.mill.remarks.map(quotes.quote)
}
