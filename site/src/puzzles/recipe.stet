// Draws the finished roster from which either generator makes its puzzle.
import random { Rng }
import ../rules/mill { Break, Machine, Mill }
import ../rules/sheet { Sheet, Square }
import ../rules/week { shifts }
import ./crew
import ./gossip

pub data Recipe {
  machines: List<Machine>,
  // There's a worker for each of these.
  breaks: List<Break>,
  remarks: Int,
}

// Returns a mill, a finished roster for it, and that roster's worked squares in a random order.
pub fn Recipe.draw_roster(self, edit rng: Rng) -> (Mill, Sheet, List<Square>) {
  var (mill, full) = crew.hire(edit rng, @machines, @breaks)
  mill.remarks = gossip.overhear(edit rng, mill, full, @remarks)
  var worked = worked_squares(mill, full)
  rng.shuffle(edit worked)
  (mill, full, worked)
}

fn worked_squares(mill: Mill, full: Sheet) -> List<Square> {
  mill.workers().flat_map(worker => {
    shifts.filter(shift => full.works(worker, shift)).map(shift => Square { worker, shift })
  })
}
