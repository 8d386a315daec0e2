// The rosters in the book, each of which teaches something or asks more than the last.
import ../rules/mill { Break, Card, Machine, Mill, Remark, Saying, Worker, Workload }
import ../rules/sheet { Sheet }
import ./draft { Draft }

pub data Chapter {
  title: Text,
  story: Text,
  machines: List<Machine>,
  crew: List<Member>,
  remarks: List<Remark> = [],
}

// A worker's card, and what can be read of their row.
pub data Member { card: Card, row: Text }

pub fn Chapter.draft(self) -> Draft {
  Draft {
    mill: Mill { machines: @machines, cards: @crew.map(it => it.card), remarks: @remarks },
    ink: Sheet.parse(@crew.map(it => it.row)) else panic("a chapter's row is mistyped"),
  }
}

fn member(row: Str, shifts: Workload, min_break: Break, skills: List<Machine>) -> Member {
  Member { card: Card { skills, shifts, min_break }, row }
}

fn remark(giver: Worker, taker: Worker, says: Saying) -> Remark { Remark { giver, taker, says } }

// A remark knows its people by their places in the crew, counted from 0.
pub const chapters: List<Chapter> = [
  Chapter {
    title: "A Ring of Tea",
    story: "The roster fell off the wall, and someone stood the teapot on it. The loom needs one worker on every shift. Put the middle of the week back, and give everyone their break.",
    machines: [:loom],
    crew: [
      member("L- -L .. .. .. -L --", 4, 2, [:loom]),
      member("-L -- .. .. .. L- L-", 6, 1, [:loom]),
      member("-- L- .. .. .. -- -L", 4, 2, [:loom]),
    ],
  },
  Chapter {
    title: "Round the Corner",
    story: "Mice have had both ends of this one. The roster repeats, so a break that starts on Sunday runs on into Monday.",
    machines: [:loom],
    crew: [
      member(".. .. -L -- L- .. ..", 2, 2, [:loom]),
      member(".. .. -- L- -- .. ..", 3, 3, [:loom]),
      member(".. .. L- -L -- .. ..", 6, 1, [:loom]),
      member(".. .. -- -- -L .. ..", 3, 3, [:loom]),
    ],
  },
  Chapter {
    title: "The New Spinner",
    story: "There are two machines now, and not everyone is trained on both. Look for a shift where only one rested worker can take a machine.",
    machines: [:loom, :spinner],
    crew: [
      member("S. L. .. .. .. .. L.", 5, 1, [:loom, :spinner]),
      member(".S .. L. .. .. .L ..", 6, 1, [:loom, :spinner]),
      member(".L .L .S .L .S .S .S", 7, 1, [:loom, :spinner]),
      member(".. .. .. S. .. .. S.", 6, 1, [:spinner]),
      member(".. .. .. L. .. .. ..", 4, 2, [:loom, :spinner]),
    ],
  },
  Chapter {
    title: "Canteen Talk",
    story: "Less of this one can be read, but people remember their handovers. To hand over is to leave a machine to whoever runs it on the very next shift.",
    machines: [:loom, :spinner],
    crew: [
      member(".S .. L. .. .. L. ..", 4, 2, [:loom, :spinner]),
      member(".. .S .. .. .S .. ..", 4, 1, [:spinner]),
      member("L. .. .. .. .. .L ..", 4, 1, [:loom, :spinner]),
      member(".. S. .S .. .. .. .L", 4, 2, [:loom, :spinner]),
      member(".. L. .. .. .. .. ..", 6, 1, [:loom, :spinner]),
      member(".. .. .. .S .. .. ..", 6, 1, [:loom, :spinner]),
    ],
    remarks: [
      remark(1, 0, :sometime(:spinner)),
      remark(5, 1, :not_once),
      remark(2, 5, :ending(6)),
      remark(2, 4, :sometime(:loom)),
    ],
  },
  Chapter {
    title: "Short-Handed",
    story: "When two machines have only two rested workers between them, both must be on duty. Stamp them so, and see what that rules out.",
    machines: [:loom, :spinner, :vat],
    crew: [
      member("L. .. .. .S .L .. ..", 6, 1, [:loom, :spinner]),
      member(".. S. V. .. V. S. ..", 7, 1, [:loom, :spinner, :vat]),
      member(".. .S .. L. .. .. .S", 4, 2, [:loom, :spinner]),
      member(".. .. .. .. .. .V ..", 4, 2, [:spinner, :vat]),
      member("V. V. .V .. .V .. ..", 6, 1, [:vat]),
      member(".L .. .. .L .. .. .L", 6, 1, [:loom, :spinner]),
      member(".V .. .. V. .. .. .V", 5, 1, [:spinner, :vat]),
      member(".. .. .. .. .. L. ..", 4, 1, [:loom, :spinner]),
    ],
    remarks: [
      remark(0, 6, :not_once),
      remark(0, 1, :sometime(:spinner)),
      remark(2, 7, :ending(3)),
    ],
  },
  Chapter {
    title: "The Wet Week",
    story: "The roof leaked on the roster, and the ink has run. If someone owes as many shifts as they have room for, you know where they’ll be.",
    machines: [:loom, :spinner, :vat],
    crew: [
      member(".. .. .. .. .. S. .S", 4, 1, [:spinner]),
      member(".V .. .. .. V. .. ..", 5, 1, [:vat]),
      member(".. .. .. .. .. .S ..", 4, 2, [:spinner, :vat]),
      member(".. .. .. .L .L .. L.", 4, 1, [:loom, :vat]),
      member(".. .. .. .. .. .. ..", 7, 1, [:loom, :spinner, :vat]),
      member(".. .. S. .. .. .. ..", 3, 3, [:spinner, :vat]),
      member(".S .. .S .. .. .. ..", 6, 1, [:spinner, :vat]),
      member(".. .. .. .. .. .. ..", 6, 1, [:loom, :spinner, :vat]),
      member(".. .. .. .. .. .. ..", 3, 2, [:loom]),
    ],
    remarks: [
      remark(7, 6, :ending(2)),
      remark(4, 6, :sometime(:vat)),
      remark(4, 2, :not_once),
      remark(8, 7, :always_to(:loom)),
      remark(7, 4, :always_from(:loom)),
    ],
  },
  Chapter {
    title: "Steam Up",
    story: "The boiler is lit and the whole crew is in. Four machines make for more groups to keep an eye on.",
    machines: [:loom, :spinner, :vat, :boiler],
    crew: [
      member("V. .. .. .. .. .. ..", 4, 2, [:loom, :vat, :boiler]),
      member(".. .. .. .. .. .. ..", 5, 1, [:vat, :boiler]),
      member(".. B. .. .. .V .. ..", 4, 2, [:vat, :boiler]),
      member(".. .. .B .. .. .. ..", 7, 1, [:loom, :boiler]),
      member(".V .V .. .. .. .. ..", 4, 1, [:vat]),
      member("L. .. .. .. .. .L ..", 5, 1, [:loom, :spinner]),
      member(".. .. .. S. .. .. ..", 7, 1, [:loom, :spinner, :boiler]),
      member(".. .S .S .. .. .. ..", 6, 1, [:spinner, :vat]),
      member(".. .. S. .. .. .S ..", 6, 1, [:spinner, :vat]),
      member(".. .. .. .S .. L. ..", 4, 2, [:loom, :spinner, :vat]),
      member(".. V. .V .. V. .. V.", 4, 1, [:spinner, :vat]),
    ],
    remarks: [
      remark(2, 8, :not_once),
      remark(2, 7, :ending(9)),
      remark(0, 6, :sometime(:loom)),
      remark(9, 5, :always_to(:loom)),
      remark(3, 1, :always_from(:boiler)),
    ],
  },
  Chapter {
    title: "Out of the Firebox",
    story: "This roster was rescued from the boiler with tongs. A few scraps and the crew’s word are all that you have, and they’re enough.",
    machines: [:loom, :spinner, :vat, :boiler],
    crew: [
      member(".. .. .L .. .. .. ..", 6, 1, [:loom, :spinner, :vat]),
      member(".S .. .. .. .. V. ..", 6, 1, [:spinner, :vat]),
      member(".. .. .. .. .. .. S.", 6, 1, [:loom, :spinner, :vat]),
      member(".. .. .V .. .L .. ..", 4, 2, [:loom, :vat]),
      member(".. .. .. .. .. .. ..", 7, 1, [:loom, :boiler]),
      member(".. .. .. S. .. .. ..", 6, 1, [:spinner, :boiler]),
      member(".. .. .. .. .. .. L.", 3, 1, [:loom]),
      member(".. .. .. .B .. .. ..", 7, 1, [:loom, :spinner, :boiler]),
      member(".. .. V. .. V. .. ..", 3, 3, [:vat, :boiler]),
      member(".. .. .. .. .. .. .V", 4, 1, [:vat]),
      member(".. .. .. B. .. S. ..", 4, 2, [:spinner, :boiler]),
    ],
    remarks: [
      remark(7, 3, :not_once),
      remark(9, 2, :sometime(:vat)),
      remark(8, 2, :ending(0)),
      remark(5, 4, :always_to(:boiler)),
      remark(4, 10, :always_from(:boiler)),
      remark(2, 7, :not_once),
    ],
  },
]
