// The stamp that the player is holding, and the square that they're at.
import widgets/list_keys { Axis }
import widgets/shortcuts
import widgets/toasts
import ../rules/mill { Worker }
import ../rules/sheet { Mark, Square }
import ../rules/week { Shift, shift_count }
import ./desk

// On a screen like this, board.css turns the roster on its side.
const phone = "(max-width: 46rem)"

// A blank stamp is the eraser.
pub var stamp = Mark.runs(:loom)

// Where Tab enters the board. A hint or a new roster moves it and leaves the focus behind, so keys
// don't go by it.
pub var cursor = Square { worker: 0, shift: 0 }

pub fn id_of(square: Square) -> HtmlName { "square-{square.worker}-{square.shift}" }

// Another roster may have fewer workers and machines than the last.
pub fn reset() {
  @stamp = :runs(desk.puzzle.mill.machines[0])
  @cursor = Square { worker: 0, shift: 0 }
}

pub fn pick_up(mark: Mark) { @stamp = mark }

pub fn point_at(square: Square) { @cursor = square }

// Brings a square into view without taking the focus from wherever it is.
pub fn look_at(square: Square) {
  @cursor = square
  Window.scroll_into_view(id_of(square))
}

// Warnings may have filled the slip, and the slip may now cover what was pressed.
pub fn call_roll(shift: Shift, pressed: Str) {
  desk.call_roll(shift)
  if desk.called is none { return }
  Window.scroll_into_view("roll-call")
  Window.scroll_into_view(pressed)
}

pub fn stamp_on(square: Square) { toggle(square, @stamp) }

// Making the same mark a second time rubs it out.
pub fn toggle(square: Square, mark: Mark) {
  @cursor = square
  if desk.is_finished { return }
  if desk.is_inked(square) {
    toasts.show("That square is in ink, so it can’t be changed.", duration: 2s)
  } else {
    desk.write(square, if desk.sheet.holds(square) == mark { :blank } else { mark })
  }
}

// The arrow keys stop at the first and last workers, but go round and round the week.
pub fn steer(from: Square, event: KeyEvent) {
  if event.ctrl or event.meta or event.alt { return }
  crew = desk.puzzle.mill.cards.size
  is_turned = Window.matches_media(phone)
  (along_week, along_crew) = if is_turned {
    (Axis.column, Axis.row)
  } else {
    (Axis.row, Axis.column)
  }

  if list_keys.move_for(event.key, along_week) is some(move) {
    shift = list_keys.item_after(move, from.shift, shift_count, :wrap, _ => true) else return
    @cursor = Square { ..from, shift: Shift(shift) }
  } else if list_keys.move_for(event.key, along_crew) is some(move) {
    worker = list_keys.item_after(move, from.worker, crew, :stop, _ => true) else return
    @cursor = Square { ..from, worker: Worker(worker) }
  } else if event.key is "Backspace" | "Delete" {
    toggle(from, :blank)
  } else if shortcuts.keys_of(event) == "c" and not event.repeat {
    @cursor = from
    call_roll(from.shift, id_of(from))
  } else {
    return
  }

  event.prevent_default()
  Window.focus(id_of(@cursor))
}
