// The grade that fresh rosters are to have. It's saved apart, so that no trouble with it can cost
// anyone their marks.
import storage
import ../rules/grades { Grade }

live slot = storage.slot("mill-grade", "")

pub live grade: Grade = Grade.from_name(@slot.value) else :journeyman

pub fn choose(chosen: Grade) { @slot.set(chosen.name) }

pub fn read_again() { @slot.read_again() }
