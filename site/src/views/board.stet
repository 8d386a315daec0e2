// The roster itself, with a row for each worker and a column for each shift.
import icons { Icon }
import ../play/desk
import ../play/hand
import ../play/running
import ../rules/cards
import ../rules/mill { Worker }
import ../rules/roster
import ../rules/sheet { Mark, Square }
import ../rules/week { Shift, shift_count, shifts }
import ../rules/workload
import ../words/names
import ./portrait { Portrait }
import ./symbols { MachineSymbol, Tile }

// The far end of the week is shown again beside each end, since the rules reach across.
const last_shift = shift_count - 1

// A hint about someone's workload shows the openings that it has weighed up.
live dotted_squares: List<Square> = if desk.hint is some(:step(hint))
    and hint.reason is :needs_shifts(worker) | :needs_room(worker) {
  workload.openings(desk.puzzle.mill, desk.sheet, worker).map(shift => Square { worker, shift })
} else {
  []
}

pub view Board() {
  <div class="board" role="grid" aria-label="Roster" style.--crew={desk.puzzle.mill.cards.size}>
    <div role="row">
      <div role="columnheader" class="corner">
        <span>"Cards"</span>
        <div class="key"><span>"shifts"</span> <span>"break"</span></div>
      </div>
      <div class="heading echo" aria-hidden="true"><ShiftName shift={last_shift}/></div>
      for shift in shifts { <ShiftHeading shift={shift}/> }
      <div class="heading echo" aria-hidden="true"><ShiftName shift={0}/></div>
    </div>
    for worker in desk.puzzle.mill.workers() {
      <div role="row">
        <WorkerCard worker={worker}/>
        <Echo square={Square { worker, shift: last_shift }}/>
        for shift in shifts { <Cell square={Square { worker, shift }}/> }
        <Echo square={Square { worker, shift: 0 }}/>
      </div>
    }
    <div role="row">
      <div role="rowheader" class="corner"><span>"Staffed"</span></div>
      <div aria-hidden="true"></div>
      for shift in shifts { <Lamps shift={shift}/> }
      <div aria-hidden="true"></div>
    </div>
  </div>
}

view ShiftHeading(shift: Shift) {
  is_called = desk.called?.shift == shift

  <div
    role="columnheader"
    class="heading"
    class.night={names.is_night(shift)}
    class.short={desk.warnings.any(
      trouble => trouble is :short(shortage) and shortage.shift == shift
    )}
    class.called={is_called}
    aria-label={names.shift_label(shift)}
  >
    // Tab passes it by, since the board is a single stop and C does the same from any square.
    <button
      id="heading-{shift}"
      class="plain"
      tabindex="-1"
      aria-label="Roll call for {names.shift_label(shift)}"
      aria-expanded={is_called}
      disabled={desk.is_finished}
      on.click={hand.call_roll(shift, "heading-{shift}")}
    ></button>
    <ShiftName shift={shift}/>
  </div>
}

view ShiftName(shift: Shift) {
  <span class="day">{names.short_day(shift)}</span>
  <Icon name={if names.is_night(shift) { icons.moon } else { icons.sun }}/>
}

view WorkerCard(worker: Worker) {
  card = desk.puzzle.mill.cards.get(worker) else return
  worked = desk.sheet.shifts_worked(worker)

  is_stuck = desk.warnings.has(:too_many(worker)) or desk.warnings.has(:no_room(worker))
  is_untrained = not desk.is_finished and hand.stamp is :runs(held) and not card.skills.has(held)

  <div role="rowheader" class="worker" class.untrained={is_untrained}>
    <Portrait worker={worker} class="face"/>
    <b class="name">{names.person(worker)}</b>
    <span class="skills" role="img" aria-label="Trained on {names.machinery(card.skills)}">
      for machine in card.skills {
        <span data-machine={machine.name}><MachineSymbol machine={machine}/></span>
      }
    </span>
    <span class="tally" class.met={worked == card.shifts} class.stuck={is_stuck}>
      <b>"{worked}/{card.shifts}"</b> <span class="unit">" shifts"</span>
    </span>
    <span class="break"><span class="unit">"break "</span> <b>"{card.min_break}"</b></span>
  </div>
}

// Once the roster is finished, its blanks are known to be rests.
fn shown_mark(square: Square) -> Mark {
  mark = desk.sheet.holds(square)
  if desk.is_finished and mark is :blank { :rest } else { mark }
}

// Whether the square is blank, but the worker's break or number of shifts already rules it out.
fn is_ruled_out(square: Square) -> Bool {
  mill = desk.puzzle.mill
  not desk.is_finished
    and square.worker < mill.cards.size
    and desk.sheet.holds(square) is :blank
    and cards.shift_obstacle(mill, desk.sheet, square.worker, square.shift)
      is some(:on_break | :no_shifts_left)
}

fn square_label(square: Square, mark: Mark, is_off: Bool, is_called_wrong: Bool) -> Text {
  holds = match mark {
    :blank => if is_off { "ruled out" } else { "blank" }
    :rest => "rest"
    :duty => "on duty"
    :runs(machine) => machine.label
  }

  ending = if is_called_wrong { ", wrong" } else { "" }
  "{names.person(square.worker)}, {names.shift_label(square.shift)}: {holds}{ending}"
}

view Cell(square: Square) {
  live mark = shown_mark(square)
  live is_ink = desk.is_inked(square)
  live is_blamed = desk.warnings.any(trouble => trouble.blames(desk.sheet, square))
  live advised = desk.hint?.moves().first_where(move => move.square == square)
  live is_called_wrong = desk.hint is some(:rub_out(squares)) and squares.has(square)
  live is_off = is_ruled_out(square)

  <div
    role="gridcell"
    class="cell"
    class.night={names.is_night(square.shift)}
    class.off={@is_off}
    class.inked={@is_ink}
    class.advised={@advised is not none}
    class.dotted={@dotted_squares.has(square)}
    class.now={running.shifts_begun > 0 and running.now == square.shift}
    class.blamed={@is_blamed}
    class.called={desk.called?.shift == square.shift}
  >
    <button
      id={hand.id_of(square)}
      tabindex={if hand.cursor == square { 0 } else { -1 }}
      on.focus={hand.point_at(square)}
      on.keydown={hand.steer(square, event)}
      on.click={hand.stamp_on(square)}
      on.contextmenu.prevent={hand.toggle(square, :rest)}
      class="plain"
      aria-label={square_label(square, @mark, @is_off, @is_called_wrong)}
      aria-invalid={@is_blamed}
      aria-disabled={@is_ink}
    >
      <Tile mark={@mark} is_solid={@is_ink or desk.is_finished}/>
      if @mark is :blank and not desk.is_finished {
        <span class="preview"><Tile mark={@advised?.mark else hand.stamp}/></span>
      }
    </button>
  </div>
}

view Echo(square: Square) {
  <div class="cell echo" class.off={is_ruled_out(square)} aria-hidden="true">
    <Tile mark={shown_mark(square)} is_solid={desk.is_inked(square) or desk.is_finished}/>
  </div>
}

view Lamps(shift: Shift) {
  mill = desk.puzzle.mill
  idle =
    mill.machines.filter(machine => roster.operators(mill, desk.sheet, shift, machine).is_empty())
  label = if idle.is_empty() { "Staffed" } else { "Nobody yet on {names.machinery(idle)}" }

  <div role="gridcell" class="lamps" aria-label={label}>
    for machine in mill.machines {
      <span data-machine={machine.name} class.lit={not idle.has(machine)}>
        <MachineSymbol machine={machine}/>
      </span>
    }
  </div>
}
