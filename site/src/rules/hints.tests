import ./mill { Card, Machine, Remark, Saying, Worker }
import ./samples { ada, bram, cleo, dov, finn, sheet_of, two_machine_mill, two_machine_roster }
import ./sheet { Mark }
import ./week { Shift }

fn move(worker: Worker, shift: Shift, mark: Mark) -> Move {
  Move { square: Square { worker, shift }, mark }
}

fn mill_of(skills: List<List<Machine>>, machines: List<Machine>) -> Mill {
  Mill { machines, cards: skills.map(known => Card { skills: known, shifts: 4, min_break: 1 }) }
}

test "a machine that only one rested person can run goes to them" {
  sheet = sheet_of([".. .. .. .. .. .. .L", "-. .. .. .. .. .. .."])
  expect next(two_machine_mill(), sheet)
    == Hint { reason: :group(0, [:loom]), moves: [move(cleo, 0, :runs(:loom))] }
}

test "two machines with two workers put both on duty, which leaves a third machine to someone else" {
  mill = mill_of([[:loom, :spinner], [:loom, :spinner, :vat], [:vat]], [:loom, :spinner, :vat])
  expect next(mill, Sheet {}) == Hint {
    reason: :group(0, [:loom, :spinner]),
    moves: [move(ada, 0, :duty), move(bram, 0, :duty)],
  }

  expect reasons.moves(mill, Sheet {}, :group(0, mill.machines)).has(move(cleo, 0, :runs(:vat)))
}

fn first_moves(giver: Worker, taker: Worker, says: Saying, rows: List<Text>) -> List<Move> {
  mill = two_machine_mill([Remark { giver, taker, says }])
  hint = next(mill, sheet_of(rows)) else return []
  if hint.reason is :handover(0, _) { hint.moves } else { [] }
}

test "a remark places a handover once it's certain where it goes" {
  blank = ".. .. .. .. .. .. .."
  sunday = ".. .. .. .. .. .. .L"
  expect first_moves(bram, cleo, :ending(13), []) == [move(bram, 13, :duty), move(cleo, 0, :duty)]
  expect first_moves(ada, bram, :always_to(:loom), [sunday]) == [move(bram, 0, :runs(:loom))]
  expect first_moves(bram, ada, :always_from(:loom), [sunday]) == [move(bram, 12, :runs(:loom))]
  expect first_moves(ada, bram, :always_from(:loom), [sunday]) == []
  expect first_moves(ada, bram, :sometime(:loom), [blank]) == []
  expect first_moves(ada, bram, :sometime(:loom), [".- .- .- .- .- .- ..", ".- .- .- .- .- .- .-"])
    == [move(ada, 13, :runs(:loom)), move(bram, 0, :runs(:loom))]
}

test "a worker with no slack is put in the squares that every way of fitting their shifts uses" {
  sheet = sheet_of(["-. -. -. -. -. .. .-"])
  expect reasons.moves(two_machine_mill(), sheet, :needs_shifts(ada))
    == [1, 3, 5, 7].map(shift => move(ada, shift, :runs(:loom)))
}

test "a square is a rest if working it would use up too many openings" {
  sheet = sheet_of(["-. -. -. -. -. .. --"])
  expect reasons.moves(two_machine_mill(), sheet, :needs_room(ada)) == [move(ada, 10, :rest)]
}

test "hints never go against a roster that fits the sheet" (kept: List<Square>) {
  (mill, roster) = (
    two_machine_mill([Remark { giver: ada, taker: bram, says: :always_to(:loom) }]),
    two_machine_roster(),
  )
  var sheet = Sheet {}
  for square in kept {
    sheet.set(square.worker, square.shift, roster.at(square.worker, square.shift))
  }

  reached = follow(mill, sheet).end
  for worker in mill.workers() {
    for shift in shifts {
      expect reached.at(worker, shift).allows(roster.at(worker, shift))
    }
  }
}

test "only the kinds that are asked for are tried, in that order" {
  mill = mill_of([[:loom, :spinner], [:loom, :spinner]], [:loom, :spinner])
  sheet = sheet_of(["-- -- -- .. .. .. .-", "-- -- -- -- -- -- --"])
  expect next(mill, sheet, [:workload, :plain])?.reason == :needs_shifts(ada)
  expect next(mill, sheet, [:plain, :workload])?.reason == :group(6, [:loom])
  expect next(mill, Sheet {}, [:plain, :workload]) is none
  expect next(mill, Sheet {}, [:plain, :workload, :group])?.reason == :group(0, [:loom, :spinner])
}
