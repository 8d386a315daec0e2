// What the player is told when marks can't be read or saved. Each notice stays until it's dismissed
// or withdrawn, and a plain toast can't be withdrawn.
import widgets/toasts

pub type Loss = this_roster | every_roster

pub action tell_of_loss(loss: Loss) {
  skip if running

  which = if loss is :every_roster { "every" } else { "this" }
  _ = await toasts.show_with_button(
    "Your saved marks couldn’t be read, so {which} roster starts blank.",
    "OK",
    kind: :warning,
    duration: 0s,
  )
}

pub fn withdraw_loss() { tell_of_loss.stop() }

var has_failure_to_tell = false

pub fn tell_of_failure() { @has_failure_to_tell = true }

pub fn withdraw_failure() { @has_failure_to_tell = false }

task show_failure {
  run while @has_failure_to_tell

  _ = await toasts.show_with_button(
    "Your changes couldn't be saved on this device.",
    "OK",
    kind: :error,
    duration: 0s,
  )
  @has_failure_to_tell = false
}
