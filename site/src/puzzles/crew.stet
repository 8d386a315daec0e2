// Makes up a crew and a roster for it. None of this is trusted, since `Puzzle.of` checks it all.
import random { Rng }
import ../rules/mill { Break, Card, Machine, Mill, Worker }
import ../rules/roster
import ../rules/sheet { Sheet }
import ../rules/week { Shift, shift_count }

// A search that has gone wrong early seldom recovers, so it's quicker to start again.
const steps_per_attempt = 400
const fewest_shifts = 2

// Each worker draws one of these, as the number of machines that they know beyond their first.
const extra_skills = [0, 1, 1, 1, 1, 2]

// Returns a mill with a worker for each of the breaks, and a finished roster for it.
pub fn hire(edit rng: Rng, machines: List<Machine>, breaks: [Break]) -> (Mill, Sheet) {
  loop {
    var mill = Mill { machines, cards: draw_cards(edit rng, machines, breaks) }
    var sheet = Sheet {}, steps_left = steps_per_attempt
    if not fill(edit rng, mill, edit sheet, 0, edit steps_left) { continue }
    for worker in mill.workers() { mill.cards[worker].shifts = sheet.shifts_worked(worker) }
    if mill.cards.all(card => card.shifts >= fewest_shifts) { return (mill, sheet) }
  }
}

// The machines are dealt out evenly, and then most people learn a second one.
fn draw_cards(edit rng: Rng, machines: [Machine], breaks: [Break]) -> List<Card> {
  var cards = List<Card>()
  for index, min_break in breaks {
    first = machines[index % machines.size]
    others = rng.sample(
      machines.filter(machine => machine != first),
      extra_skills[rng.below(extra_skills.size)],
    )
    skills = machines.filter(machine => machine == first or others.has(machine))
    cards.push(Card { skills, shifts: 0, min_break })
  }

  rng.shuffle(edit cards)
  cards
}

// Staffs each machine on each shift in turn, from `slot` on, and backs up when nobody is free.
fn fill(edit rng: Rng, mill: Mill, edit sheet: Sheet, slot: Int, edit steps_left: Int) -> Bool {
  shift = Shift.of(slot / mill.machines.size) else return true
  if steps_left == 0 { return false }
  steps_left -= 1

  machine = mill.machines[slot % mill.machines.size]
  var free =
    mill.workers().filter(worker => is_free(mill.cards[worker], sheet, worker, shift, machine))
  rng.shuffle(edit free)
  for worker in free {
    sheet.set(worker, shift, :runs(machine))
    if fill(edit rng, mill, edit sheet, slot + 1, edit steps_left) { return true }
    sheet.set(worker, shift, :blank)
  }

  false
}

fn is_free(card: Card, sheet: Sheet, worker: Worker, shift: Shift, machine: Machine) -> Bool {
  card.skills.has(machine)
    and not sheet.works(worker, shift)
    and roster.clash(sheet, worker, shift, card.min_break) is none
}

test "a crew is hired with a finished roster" (seed: u32) {
  var rng = random.new(seed)
  (mill, sheet) = hire(edit rng, [:loom, :vat], [1, 1, 1, 1, 2, 3])
  expect roster.is_finished(mill, sheet)
}
