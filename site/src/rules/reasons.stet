// The kinds of reasoning that a hint can use, and the marks that follow from each.
import ./availability { is_available_for_any }
import ./handovers { could_hand_over }
import ./mill { Machine, Mill, Remark, Worker }
import ./sheet { Mark, Sheet, Square }
import ./shortage { workers_for }
import ./week { Shift, shifts }
import ./workload { can_fit, clear_of, openings, shifts_owed }

pub type Reason =
  // These machines have only as many available workers as there are machines, so all are needed.
  | group(Shift, List<Machine>)
  // The worker is known to be on duty, and has only one machine left.
  | on_duty(Square)
  // This remark calls for a handover at the end of this shift.
  | handover(remark: Size, shift: Shift)
  // The worker can't fit in the shifts that they owe without certain squares.
  | needs_shifts(Worker)
  // Working certain squares would leave the worker no room for the rest of their shifts.
  | needs_room(Worker)
  // The worker isn't available for any machine in certain squares.
  | forced_rest(Worker)

pub type Kind = plain | workload | group

pub fn Reason.kind(self) -> Kind {
  match self {
    :group(_, machines) => if machines.size > 1 { :group } else { :plain }
    :on_duty(_) | :handover(_, _) => :plain
    // `forced_rest` only ever stands in for `needs_room`.
    :needs_shifts(_) | :needs_room(_) | :forced_rest(_) => :workload
  }
}

pub data Move { square: Square, mark: Mark }

// The marks that follow from a reason. There are none if it doesn't apply to this sheet.
pub fn moves(mill: Mill, sheet: Sheet, reason: Reason) -> List<Move> {
  claim every move in result { move.square.worker < mill.cards.size }

  match reason {
    :group(shift, machines) => group_moves(mill, sheet, shift, machines)
    :on_duty(square) => duty_moves(mill, sheet, square)
    :handover(index, shift) =>
      handover_moves(mill, sheet, mill.remarks.get(index) else return [], shift)
    :needs_shifts(worker) => needed_shifts(mill, sheet, worker)
    :needs_room(worker) => needed_rests(mill, sheet, worker)
    :forced_rest(worker) => forced_rests(mill, sheet, worker)
  }
}

// Puts a worker to work on one of these machines, and names it if only one is open to them.
pub fn put_to_work(
  mill: Mill,
  sheet: Sheet,
  worker: Worker,
  shift: Shift,
  among: [Machine],
) -> Move {
  open = availability.choices(mill, sheet, worker, shift, among)
  Move {
    square: Square { worker, shift },
    mark: if open.size == 1 { :runs(open[0]) } else { :duty },
  }
}

pub fn group_moves(mill: Mill, sheet: Sheet, shift: Shift, machines: List<Machine>) -> List<Move> {
  if not shortage.is_group(mill, machines) { return [] }
  workers = workers_for(mill, sheet, shift, machines)
  if workers.size != machines.size { return [] }
  workers.map(worker => put_to_work(mill, sheet, worker, shift, machines))
}

pub fn duty_moves(mill: Mill, sheet: Sheet, square: Square) -> List<Move> {
  (worker, shift) = (square.worker, square.shift)
  if worker >= mill.cards.size or sheet.at(worker, shift) is not :duty { return [] }
  [put_to_work(mill, sheet, worker, shift, mill.machines)]
}

pub fn handover_moves(mill: Mill, sheet: Sheet, remark: Remark, shift: Shift) -> List<Move> {
  if not is_handover_certain(mill, sheet, remark, shift) { return [] }
  among = if remark.machine() is some(machine) { [machine].list() } else { mill.machines }
  [
    put_to_work(mill, sheet, remark.giver, shift, among),
    put_to_work(mill, sheet, remark.taker, week.after(shift), among),
  ]
}

pub fn is_handover_certain(mill: Mill, sheet: Sheet, remark: Remark, shift: Shift) -> Bool {
  match remark.says {
    :ending(named) => named == shift
    :sometime(machine) => shifts.all(
      other => other == shift or not could_hand_over(mill, sheet, remark, other, machine)
    )
    :always_to(machine) => sheet.runs(remark.giver, shift, machine)
    :always_from(machine) => sheet.runs(remark.taker, week.after(shift), machine)
    :not_once => false
  }
}

pub fn needed_shifts(mill: Mill, sheet: Sheet, worker: Worker) -> List<Move> {
  if worker >= mill.cards.size { return [] }
  open = openings(mill, sheet, worker)
  (owed, min_break) = (shifts_owed(mill, sheet, worker), mill.cards[worker].min_break)
  open
    .filter(shift => not can_fit(without(open, shift), owed, min_break))
    .map(shift => put_to_work(mill, sheet, worker, shift, mill.machines))
}

pub fn needed_rests(mill: Mill, sheet: Sheet, worker: Worker) -> List<Move> {
  if worker >= mill.cards.size { return [] }
  open = openings(mill, sheet, worker)
  (owed, min_break) = (shifts_owed(mill, sheet, worker), mill.cards[worker].min_break)
  open
    .filter(
      shift => not can_fit(clear_of(without(open, shift), shift, min_break), owed - 1, min_break)
    )
    .map(shift => Move { square: Square { worker, shift }, mark: :rest })
}

pub fn forced_rests(mill: Mill, sheet: Sheet, worker: Worker) -> List<Move> {
  if worker >= mill.cards.size { return [] }
  shifts
    .filter(shift => not is_available_for_any(mill, sheet, worker, shift, mill.machines))
    .map(shift => Move { square: Square { worker, shift }, mark: :rest })
}

pub fn without(open: [Shift], left_out: Shift) -> List<Shift> {
  open.filter(shift => shift != left_out)
}
