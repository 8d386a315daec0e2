// Making moves on a sheet, and why moves that say something new can't go on for ever.
import ./counting
import ./mill { max_workers }
import ./reasons { Move }
import ./sheet { Mark, Sheet, Square }
import ./week { shift_count }

// Whether the move says more about its square than the sheet does already.
pub fn is_news(sheet: Sheet, move: Move) -> Bool {
  claim result == (vagueness(move.mark) < vagueness(sheet.holds(move.square)))

  match sheet.holds(move.square) {
    :blank => move.mark is not :blank
    :duty => move.mark is :rest | :runs(_)
    :rest | :runs(_) => false
  }
}

pub spec fn vagueness(mark: Mark) -> Int {
  match mark {
    :blank => 2
    :duty => 1
    :rest | :runs(_) => 0
  }
}

pub fn make(edit sheet: Sheet, moves: [Move]) {
  claim is_made(old sheet, moves, sheet)

  for move in moves { sheet.put(move.square, move.mark) }
}

// Each square that has a move holds a move's mark, and the others are as they were.
pub spec fn is_made(before: Sheet, moves: [Move], after: Sheet) -> Bool {
  every square: Square {
    (any move in moves { move.square == square and move.mark == after.holds(square) })
      or (after.holds(square) == before.holds(square)
        and every move in moves { move.square != square })
  }
}

const square_count = max_workers * shift_count

// How much is still to be settled, which is the vagueness of all the squares together.
pub spec fn doubt(sheet: Sheet) -> Int {
  claim 0 <= result <= 2 * square_count

  range_list(0, square_count).count(index => vagueness_at(sheet, index) > 0)
    + range_list(0, square_count).count(index => vagueness_at(sheet, index) > 1)
}

spec fn vagueness_at(sheet: Sheet, index: Int) -> Int {
  if 0 <= index < square_count {
    vagueness(sheet.at(index / shift_count, index % shift_count))
  } else {
    0
  }
}

pub proof fn news_lessens_doubt(before: Sheet, moves: [Move], after: Sheet) {
  require is_made(before, moves, after), not moves.is_empty()
  require every move in moves { is_news(before, move) }
  claim doubt(after) < doubt(before)

  prove every index in 0..square_count {
    vagueness_at(after, index) <= vagueness_at(before, index)
  } by {
    prove vagueness(after.holds(Square { worker: index / shift_count, shift: index % shift_count }))
      <= vagueness(before.holds(Square { worker: index / shift_count, shift: index % shift_count }))
  }

  // No square gets vaguer, and the first move's gets less so.
  square = moves[0].square
  at = square.worker * shift_count + square.shift
  all = range_list(0, square_count)
  if vagueness_at(after, at) == 0 {
    counting.fewer(
      all,
      index => vagueness_at(after, index) > 0,
      index => vagueness_at(before, index) > 0,
      at,
    )
  } else {
    counting.fewer(
      all,
      index => vagueness_at(after, index) > 1,
      index => vagueness_at(before, index) > 1,
      at,
    )
  }
}
