// The week is a ring of shifts. Shift 0 is Monday's day, and Sunday's night leads back into it.

pub const shift_count = 14

pub type Shift = Int where 0 <= it < shift_count

pub const shifts: List<Shift> = [0, 1, 2, 3, 4, 5, 6, 7, 8, 9, 10, 11, 12, 13]

// So whatever is counted over `shifts` is counted once for each shift of the week.
pub proof fn shifts_are_the_whole_week() {
  claim shifts.size == shift_count and every shift: Shift { shifts[shift] == shift }
}

pub fn after(shift: Shift) -> Shift {
  claim result == (shift + 1) % shift_count

  if shift == shift_count - 1 { 0 } else { shift + 1 }
}

pub fn before(shift: Shift) -> Shift {
  claim after(result) == shift

  if shift == 0 { shift_count - 1 } else { shift - 1 }
}

// How many steps apart two shifts are, going round the week by the shorter way.
pub fn distance(one: Shift, other: Shift) -> Int {
  claim 0 <= result <= shift_count / 2
  claim (one + result) % shift_count == other or (other + result) % shift_count == one

  steps = (one - other).abs()
  min(steps, shift_count - steps)
}

// Whether someone who worked both shifts would get less than their break between them.
pub fn are_too_close(one: Shift, other: Shift, min_break: Int) -> Bool {
  spec ahead = (other - one).floor_mod(shift_count)
  spec behind = (one - other).floor_mod(shift_count)
  claim result == (1 <= ahead <= min_break or 1 <= behind <= min_break)

  one != other and distance(one, other) <= min_break
}

expect after(13) == 0 and before(0) == 13
expect distance(1, 12) == 3 and distance(0, 7) == 7
expect are_too_close(13, 1, 2) and not are_too_close(13, 2, 2)
