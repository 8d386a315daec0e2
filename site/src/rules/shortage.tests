import random
import ../puzzles/chapters { chapters }
import ./mill { Card }
import ./samples {
  ada, bram, cleo, dov, edie, finn, sheet_of, two_machine_mill, two_machine_roster,
}
import ./sheet { Mark }
import ./week { shifts }

test "the groups are every choice of machines, smallest first" {
  for choice in 1..16 {
    expect groups.has(Machine.all.filter(machine => ((choice >> Int(machine)) & 1) == 1))
  }

  expect groups.size == 15 and groups == groups.sorted_by(group => group.size)
}

test "two machines are short when one person is all that either has" {
  // Bram, Dov and Edie are on their break from Sunday night, which leaves only Cleo for Monday.
  sheet = sheet_of([
    "-. .. .. .. .. .. ..",
    ".. .. .. .. .. .. .L",
    ".. .. .. .. .. .. ..",
    ".. .. .. .. .. .. .S",
    ".. .. .. .. .. .. S.",
    "-. .. .. .. .. .. ..",
  ])

  found = find(two_machine_mill(), sheet, 0) else panic("there's a shortage")
  expect found.machines == [:loom, :spinner] and found.workers == [cleo]
  expect find(two_machine_mill(), sheet, 1) is none
}

test "a shortage names just the machines that are short, even if there are enough people in all" {
  both = Card { skills: [:loom, :vat], shifts: 7, min_break: 1 }
  spinner = Card { skills: [:spinner], shifts: 7, min_break: 1 }
  mill = Mill { machines: [:loom, :spinner, :vat], cards: [spinner, spinner, spinner, both] }
  found = find(mill, Sheet {}, 4) else panic("there's a shortage")
  expect found.machines == [:loom, :vat] and found.workers == [dov]
}

test "a machine that nobody can take is a shortage by itself" {
  var sheet = two_machine_roster()
  sheet.set(cleo, 6, :rest)
  found = find(two_machine_mill(), sheet, 6) else panic("there's a shortage")
  expect found.machines == [:loom] and found.workers.is_empty()
}

test "of two groups that are short, the smaller is named, even if it comes later in the mill" {
  both = Card { skills: [:loom, :spinner], shifts: 7, min_break: 1 }
  mill = Mill { machines: [:loom, :spinner, :boiler], cards: [both] }
  found = find(mill, Sheet {}, 0) else panic("there's a shortage")
  expect found.machines == [:boiler] and found.workers.is_empty()
}

// Whoever is on a machine counts as available for it, however unfit they are. A smallest group
// has no such machine, so they shouldn't be named for it.
test "a shortage never names someone who's untrained, tired or already on a machine" {
  mill = chapters[7].draft().mill
  marks = Machine.all.map(machine => Mark.runs(machine)) + [Mark.rest, :duty]
  var rng = random.new(0), named = 0
  for _ in 0..200 {
    var sheet = Sheet {}
    for _ in 0..60 {
      sheet.set(rng.below(mill.cards.size), rng.below(shifts.size), marks[rng.below(marks.size)])
    }

    for shift in shifts {
      found = find(mill, sheet, shift) else continue
      for worker in found.workers {
        card = mill.cards[worker]
        expect found.machines.any(machine => card.skills.has(machine))
        expect sheet.at(worker, shift) is :blank | :duty
        expect roster.clash(sheet, worker, shift, card.min_break) is none
        named += 1
      }
    }
  }

  expect named >= 50
}
