import ./week { shift_count }

// Here a set of shifts is a number, with a bit for each shift.
const set_count = 1 << shift_count

fn members(set: Int) -> List<Shift> { shifts.filter(shift => ((set >> shift) & 1) == 1) }

// Lays two weeks end to end, and looks for work during a break.
fn can_all_be_worked(set: Int, min_break: Break) -> Bool {
  fortnight = set | (set << shift_count)
  for later in 1..=min_break {
    if (fortnight & (fortnight >> later)) != 0 { return false }
  }

  true
}

// It's proved that `can_fit` never says no wrongly. This shows that it never says yes wrongly.
test "for every set of openings, exactly as many shifts fit as can really be worked" {
  set_time_limit(120s)
  min_break = each(1, 2, 3)
  var most = List<Int>()
  for set in 0..set_count {
    open = members(set)
    best = if can_all_be_worked(set, min_break) {
      open.size
    } else {
      open.map(shift => most[set - (1 << shift)]).max() else 0
    }

    most.push(best)
    expect can_fit(open, best, min_break) and not can_fit(open, best + 1, min_break)
  }
}
