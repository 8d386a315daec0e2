// The keyboard's shortcuts, from which the toolbar also gets its stamps.
import widgets/shortcuts { Command }
import ../rules/sheet { Mark }
import ../words/names
import ./desk
import ./hand

pub type Order = pick_up(Mark) | hint | undo | redo

var listener = shortcuts.Listener()

pub live stamps: List<Command<Mark>> = machine_stamps() + [
  Command { id: Mark.rest, label: "Rest", keys: "r" },
  Command { id: Mark.duty, label: "On duty", keys: "d" },
  Command { id: Mark.blank, label: "Erase", keys: "e" },
]

pub live all: List<Command<Order>> = @stamps.map(it => Command {
  id: Order.pick_up(it.id),
  label: it.label,
  keys: it.keys,
})
  + [
    Command { id: Order.hint, label: "Ask for a hint, or follow it", keys: "h" },
    Command { id: Order.undo, label: "Undo", keys: "mod+z" },
    Command { id: Order.redo, label: "Redo", keys: "mod+shift+z" },
  ]

fn machine_stamps() -> List<Command<Mark>> {
  desk.puzzle.mill.machines.map(machine => Command {
    id: Mark.runs(machine),
    label: names.capitalized(machine.label),
    keys: "{Int(machine) + 1}",
  })
}

pub fn press(event: KeyEvent) {
  if desk.is_loading { return }
  if event.key == "Escape" and desk.called is not none { return desk.put_away() }
  match @listener.press(event, @all) else return {
    :pick_up(mark) => hand.pick_up(mark)
    :hint => next_hint_step(event)
    :undo => desk.take_back()
    :redo => desk.do_again()
  }
}

// A key that's held down doesn't count, or it would give the whole roster away in a moment.
fn next_hint_step(event: KeyEvent) {
  if event.repeat { return }
  if desk.hint is none { desk.ask_for_hint() } else { desk.follow_hint() }
}
