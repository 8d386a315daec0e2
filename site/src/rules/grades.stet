// How hard a roster makes its player think.
import ./hints
import ./mill { Mill }
import ./reasons { Kind }
import ./roster
import ./sheet { Sheet }

pub type Grade = apprentice | journeyman | foreman

pub spec fn is_above(kind: Kind, grade: Grade) -> Bool {
  (kind == :group and grade != :foreman) or (kind == :workload and grade == :apprentice)
}

// The kinds of step that a roster's hints try, in order.
pub fn hint_order(grade: Grade?) -> List<Kind> {
  claim result
    == hints.usual_order.filter(kind => not (grade is some(limit) and is_above(kind, limit)))

  match grade {
    some(:apprentice) => [:plain]
    some(:journeyman) => [:plain, :workload]
    some(:foreman) | none => hints.usual_order
  }
}

// Hints offer a group before a workload, but a grade only counts a group that can't be done
// without.
pub const easiest_first: List<Kind> = [:plain, :workload, :group]

// There's no grade if the steps run out before the roster is finished.
pub fn of(mill: Mill, ink: Sheet) -> Grade? {
  spec solving = hints.follow(mill, ink, [:plain, :workload, :group])
  claim (result is none) == not roster.keeps_rules(mill, solving.end)
  claim if result is some(grade) {
    (grade == :apprentice) == (every step in solving.steps { step.reason.kind() == :plain })
      and (grade == :foreman) == (any step in solving.steps { step.reason.kind() == :group })
  }

  trail = hints.follow(mill, ink, easiest_first)
  if not roster.is_finished(mill, trail.end) { return none }
  if trail.steps.any(step => step.reason.kind() is :group) { return :foreman }
  if trail.steps.any(step => step.reason.kind() is :workload) { :journeyman } else { :apprentice }
}
