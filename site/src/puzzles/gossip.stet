// Chooses true things for a crew to say about their handovers.
import random { Rng }
import ../rules/mill { Mill, Remark, Saying, Worker }
import ../rules/roster
import ../rules/sheet { Sheet }
import ../rules/week { shifts }

// Returns up to `count` remarks, of as many kinds as it can, and at most one for any two people.
pub fn overhear(edit rng: Rng, mill: Mill, full: Sheet, count: Int) -> List<Remark> {
  var pool = worth_saying(mill, full), chosen = List<Remark>()
  rng.shuffle(edit pool)
  while chosen.size < count {
    remark = pool.min_by(it => chosen.count(other => kind(other.says) == kind(it.says))) else break
    chosen.push(remark)
    pool.retain(other => pair(other) != pair(remark))
  }

  chosen
}

fn worth_saying(mill: Mill, full: Sheet) -> List<Remark> {
  var found = List<Remark>()
  for giver in mill.workers() {
    for taker in mill.workers() {
      if giver == taker { continue }
      remarks = sayings(mill, full, giver, taker).map(says => Remark { giver, taker, says })
      found.append(remarks.filter(remark => roster.is_true(full, remark)))
    }
  }

  found
}

// Nobody says "always" of something that happens once, or "never" of something that couldn't.
fn sayings(mill: Mill, full: Sheet, giver: Worker, taker: Worker) -> List<Saying> {
  shared = mill.cards[giver].skills.filter(machine => mill.cards[taker].skills.has(machine))
  if shared.is_empty() { return [] }

  var found = shifts.map(shift => Saying.ending(shift))
  found.push(:not_once)
  for machine in shared {
    found.push(:sometime(machine))
    if shifts.count(shift => full.runs(giver, shift, machine)) > 1 {
      found.push(:always_to(machine))
    }

    if shifts.count(shift => full.runs(taker, shift, machine)) > 1 {
      found.push(:always_from(machine))
    }
  }

  found
}

table kind(says: Saying) -> Int {
  :ending(_)      => 0
  :sometime(_)    => 1
  :always_to(_)   => 2
  :always_from(_) => 3
  :not_once       => 4
}

fn pair(remark: Remark) -> (Worker, Worker) {
  (min(remark.giver, remark.taker), max(remark.giver, remark.taker))
}
