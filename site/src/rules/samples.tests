// Small mills, worked out by hand, that several files' tests share.
import ./mill { Card, Machine, Mill, Remark }
import ./sheet { Sheet }

pub const ada = 0
pub const bram = 1
pub const cleo = 2
pub const dov = 3
pub const edie = 4
pub const finn = 5

pub fn sheet_of(rows: List<Text>) -> Sheet { Sheet.parse(rows) else panic("a row is mistyped") }

pub fn two_machine_mill(remarks: List<Remark> = []) -> Mill {
  cards: List<Card> = [
    Card { skills: [:loom], shifts: 6, min_break: 1 },
    Card { skills: [:loom, :spinner], shifts: 6, min_break: 1 },
    Card { skills: [:loom, :spinner], shifts: 5, min_break: 1 },
    Card { skills: [:spinner], shifts: 7, min_break: 1 },
    Card { skills: [:spinner], shifts: 2, min_break: 3 },
    Card { skills: [:spinner], shifts: 2, min_break: 2 },
  ]

  Mill { machines: [:loom, :spinner], cards, remarks }
}

pub fn two_machine_roster() -> Sheet {
  sheet_of([
    "L- L- L- -L -L -- L-",
    "-L -L -L -- L- L- -L",
    "S- S- -- L- S- -L --",
    "-S -S -S -S -S -S -S",
    "-- -- S- -- -- -- S-",
    "-- -- -- S- -- S- --",
  ])
}
