// The card at the start of a worker's row.
import ../play/desk
import ../play/hand
import ../rules/mill { Worker }
import ../words/names
import ./portrait { Portrait }
import ./symbols { MachineSymbol }

pub view WorkerCard(worker: Worker) {
  card = desk.puzzle.mill.cards.get(worker) else return
  worked = desk.sheet.shifts_worked(worker)

  is_stuck = desk.warnings.has(:too_many(worker)) or desk.warnings.has(:no_room(worker))
  is_untrained = not desk.is_finished and hand.stamp is :runs(held) and not card.skills.has(held)

  <div role="rowheader" class="worker" class.untrained={is_untrained}>
    <Portrait worker={worker} class="face"/>
    <b class="name">{names.person(worker)}</b>
    <span class="skills" role="img" aria-label="Trained on {names.machinery(card.skills)}">
      for machine in card.skills {
        <span data-machine={machine.name}><MachineSymbol machine={machine}/></span>
      }
    </span>
    <span class="tally" class.met={worked == card.shifts} class.stuck={is_stuck}>
      <b>"{worked}/{card.shifts}"</b> <span class="unit">" shifts"</span>
    </span>
    <span class="break"><span class="unit">"break "</span> <b>"{card.min_break}"</b></span>
  </div>
}
