// Finds a group of machines that has fewer available workers than machines.
import ./availability { counts_as_available, is_available, is_available_for_any }
import ./cards { completes }
import ./counting
import ./mill { Machine, Mill, Worker }
import ./roster
import ./sheet { Sheet }
import ./week { Shift }

// Every group of machines, with the smaller ones first since they're easier to take in.
pub const groups: List<List<Machine>> = [
  [:loom], [:spinner], [:vat], [:boiler],
  [:loom, :spinner], [:loom, :vat], [:loom, :boiler],
  [:spinner, :vat], [:spinner, :boiler], [:vat, :boiler],
  [:loom, :spinner, :vat], [:loom, :spinner, :boiler], [:loom, :vat, :boiler],
  [:spinner, :vat, :boiler],
  [:loom, :spinner, :vat, :boiler],
]

pub type Shortage {
  pub readonly shift: Shift,
  pub readonly machines: List<Machine>,
  pub readonly workers: List<Worker>,
}
  claim @workers.size < @machines.size

// Whether the mill has all of these machines, and none of them is listed twice.
pub fn is_group(mill: Mill, machines: [Machine]) -> Bool {
  claim result == every i, machine in machines {
    mill.machines.has(machine) and every j in 0..i { machines[j] != machine }
  }

  for i, machine in machines {
    if not mill.machines.has(machine) or machines[..i].has(machine) { return false }
  }

  true
}

// Everyone who's available for at least one of these machines, written for the prover.
pub spec fn available_for(mill: Mill, sheet: Sheet, shift: Shift, machines: [Machine]) -> [Worker] {
  mill.workers().filter(worker => any machine in machines {
    counts_as_available(mill, sheet, worker, shift, machine)
  })
}

pub spec fn is_short(mill: Mill, sheet: Sheet, shift: Shift, machines: [Machine]) -> Bool {
  is_group(mill, machines) and available_for(mill, sheet, shift, machines).size < machines.size
}

pub fn workers_for(mill: Mill, sheet: Sheet, shift: Shift, machines: [Machine]) -> List<Worker> {
  claim result == available_for(mill, sheet, shift, machines)

  mill.workers().filter(worker => is_available_for_any(mill, sheet, worker, shift, machines))
}

pub fn find(mill: Mill, sheet: Sheet, shift: Shift) -> Shortage? {
  claim if result is some(found) {
    found.shift == shift
      and is_group(mill, found.machines)
      and found.workers == available_for(mill, sheet, shift, found.machines)
  }

  claim every machines in groups {
    if is_short(mill, sheet, shift, machines) {
      result is some(found) and found.machines.size <= machines.size
    }
  }

  for machines in groups {
    if not is_group(mill, machines) { continue }
    workers = workers_for(mill, sheet, shift, machines)
    if workers.size < machines.size { return Shortage { shift, machines, workers } }
  }

  none
}

// If any machines at all are short, there's a shortage, and it names no more machines than those.
pub proof fn the_smallest_is_found(mill: Mill, sheet: Sheet, shift: Shift, machines: [Machine]) {
  require is_short(mill, sheet, shift, machines)
  claim find(mill, sheet, shift) is some(found) and found.machines.size <= machines.size

  listed = Machine.all.filter(machine => machines.has(machine))
  each_is_listed_once(mill, machines)
  prove groups.has(listed)
  prove is_short(mill, sheet, shift, listed)
}

proof fn each_is_listed_once(mill: Mill, machines: [Machine]) {
  require is_group(mill, machines)
  claim Machine.all.count(machine => machines.has(machine)) == machines.size

  if machines.size > 0 { each_is_listed_once(mill, machines[..machines.size - 1]) }
}

// A sheet that can still be finished never gets a shortage warning.
pub proof fn is_never_a_false_alarm(mill: Mill, sheet: Sheet, full: Sheet, shift: Shift) {
  require completes(mill, sheet, full)
  claim find(mill, sheet, shift) is none

  if find(mill, sheet, shift) is some(found) {
    each_has_its_own_worker(mill, full, shift, found.machines)
    prove every worker in mill.workers() {
      every machine in found.machines {
        if full.runs(worker, shift, machine) { is_available(mill, sheet, worker, shift, machine) }
      }
    } by {
      availability.nobody_is_wrongly_ruled_out(mill, sheet, full, worker, shift, machine)
    }
  }
}

// In a finished roster, a group of machines keeps as many people busy as it has machines.
pub proof fn each_has_its_own_worker(mill: Mill, full: Sheet, shift: Shift, machines: [Machine]) {
  require roster.keeps_rules(mill, full), is_group(mill, machines)
  claim mill.workers().count(worker => machines.any(machine => full.runs(worker, shift, machine)))
    == machines.size

  last = machines.last() else return
  earlier = machines[..machines.size - 1]
  each_has_its_own_worker(mill, full, shift, earlier)
  counting.adds_up(
    mill.workers(),
    worker => earlier.any(machine => full.runs(worker, shift, machine)),
    worker => full.runs(worker, shift, last),
    worker => machines.any(machine => full.runs(worker, shift, machine)),
  )
}
