// One square of the board, and the faded echo of one beyond the other end of the week.
import ../play/desk
import ../play/hand
import ../play/running
import ../rules/cards
import ../rules/sheet { Mark, Square }
import ../rules/workload
import ../words/names
import ./symbols { Tile }

// A hint about someone's workload shows the openings that it has weighed up.
live dotted_squares: List<Square> = if desk.hint is some(:step(hint))
    and hint.reason is :needs_shifts(worker) | :needs_room(worker) {
  workload.openings(desk.puzzle.mill, desk.sheet, worker).map(shift => Square { worker, shift })
} else {
  []
}

// Once the roster is finished, its blanks are known to be rests.
fn shown_mark(square: Square) -> Mark {
  mark = desk.sheet.holds(square)
  if desk.is_finished and mark is :blank { :rest } else { mark }
}

// Whether the square is blank, but the worker's break or number of shifts already rules it out.
fn is_ruled_out(square: Square) -> Bool {
  mill = desk.puzzle.mill
  not desk.is_finished
    and square.worker < mill.cards.size
    and desk.sheet.holds(square) is :blank
    and cards.shift_obstacle(mill, desk.sheet, square.worker, square.shift)
      is some(:on_break | :no_shifts_left)
}

fn square_label(square: Square, mark: Mark, is_off: Bool, is_called_wrong: Bool) -> Text {
  holds = match mark {
    :blank => if is_off { "ruled out" } else { "blank" }
    :rest => "rest"
    :duty => "on duty"
    :runs(machine) => machine.label
  }

  ending = if is_called_wrong { ", wrong" } else { "" }
  "{names.person(square.worker)}, {names.shift_label(square.shift)}: {holds}{ending}"
}

pub view Cell(square: Square) {
  live mark = shown_mark(square)
  live is_ink = desk.is_inked(square)
  live is_blamed = desk.warnings.any(trouble => trouble.blames(desk.sheet, square))
  live advised = desk.hint?.moves().first_where(move => move.square == square)
  live is_called_wrong = desk.hint is some(:rub_out(squares)) and squares.has(square)
  live is_off = is_ruled_out(square)

  <div
    role="gridcell"
    class="cell"
    class.night={names.is_night(square.shift)}
    class.off={@is_off}
    class.inked={@is_ink}
    class.advised={@advised is not none}
    class.dotted={@dotted_squares.has(square)}
    class.now={running.shifts_begun > 0 and running.now == square.shift}
    class.blamed={@is_blamed}
    class.called={desk.called?.shift == square.shift}
  >
    <button
      id={hand.id_of(square)}
      tabindex={if hand.cursor == square { 0 } else { -1 }}
      on.focus={hand.point_at(square)}
      on.keydown={hand.steer(square, event)}
      on.click={hand.stamp_on(square)}
      on.contextmenu.prevent={hand.toggle(square, :rest)}
      class="plain"
      aria-label={square_label(square, @mark, @is_off, @is_called_wrong)}
      aria-invalid={@is_blamed}
      aria-disabled={@is_ink}
    >
      <Tile mark={@mark} is_solid={@is_ink or desk.is_finished}/>
      if @mark is :blank and not desk.is_finished {
        <span class="preview"><Tile mark={@advised?.mark else hand.stamp}/></span>
      }
    </button>
  </div>
}

pub view Echo(square: Square) {
  <div class="cell echo" class.off={is_ruled_out(square)} aria-hidden="true">
    <Tile mark={shown_mark(square)} is_solid={desk.is_inked(square) or desk.is_finished}/>
  </div>
}
