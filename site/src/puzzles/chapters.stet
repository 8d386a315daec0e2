// The rosters in the book, each of which teaches something or asks more than the last.
import ../rules/mill { Break, Card, Machine, Mill, Remark, Saying, Worker, Workload }
import ../rules/sheet { Sheet }
import ./draft { Draft }

pub data Chapter {
  title: Text,
  story: Text,
  machines: List<Machine>,
  crew: List<Hand>,
  remarks: List<Remark> = [],
}

// A worker's card, and what can be read of their row.
pub data Hand { card: Card, row: Text }

pub fn Chapter.draft(self) -> Draft {
  Draft {
    mill: Mill { machines: @machines, cards: @crew.map(hand => hand.card), remarks: @remarks },
    ink: Sheet.parse(@crew.map(hand => hand.row)) else panic("a chapter's row is mistyped"),
  }
}

fn hand(row: Str, shifts: Workload, min_break: Break, skills: List<Machine>) -> Hand {
  Hand { card: Card { skills, shifts, min_break }, row }
}

fn remark(giver: Worker, taker: Worker, says: Saying) -> Remark { Remark { giver, taker, says } }

// A remark knows its people by their places in the crew, counted from 0.
pub const chapters: List<Chapter> = [
  Chapter {
    title: "A Ring of Tea",
    story: "The roster fell off the wall, and someone stood the teapot on it. The loom needs one worker on every shift. Put the middle of the week back, and give everyone their break.",
    machines: [:loom],
    crew: [
      hand("L- -L .. .. .. -L --", 4, 2, [:loom]),
      hand("-L -- .. .. .. L- L-", 6, 1, [:loom]),
      hand("-- L- .. .. .. -- -L", 4, 2, [:loom]),
    ],
  },
  Chapter {
    title: "Round the Corner",
    story: "Mice have had both ends of this one. The roster repeats, so a break that starts on Sunday runs on into Monday.",
    machines: [:loom],
    crew: [
      hand(".. .. -L -- L- .. ..", 2, 2, [:loom]),
      hand(".. .. -- L- -- .. ..", 3, 3, [:loom]),
      hand(".. .. L- -L -- .. ..", 6, 1, [:loom]),
      hand(".. .. -- -- -L .. ..", 3, 3, [:loom]),
    ],
  },
  Chapter {
    title: "The New Spinner",
    story: "There are two machines now, and not everyone is trained on both. Look for a shift where only one rested worker can take a machine.",
    machines: [:loom, :spinner],
    crew: [
      hand("S. L. .. .. .. .. L.", 5, 1, [:loom, :spinner]),
      hand(".S .. L. .. .. .L ..", 6, 1, [:loom, :spinner]),
      hand(".L .L .S .L .S .S .S", 7, 1, [:loom, :spinner]),
      hand(".. .. .. S. .. .. S.", 6, 1, [:spinner]),
      hand(".. .. .. L. .. .. ..", 4, 2, [:loom, :spinner]),
    ],
  },
  Chapter {
    title: "Canteen Talk",
    story: "Less of this one can be read, but people remember their handovers. To hand over is to leave a machine to whoever runs it on the very next shift.",
    machines: [:loom, :spinner],
    crew: [
      hand(".S .. L. .. .. L. ..", 4, 2, [:loom, :spinner]),
      hand(".. .S .. .. .S .. ..", 4, 1, [:spinner]),
      hand("L. .. .. .. .. .L ..", 4, 1, [:loom, :spinner]),
      hand(".. S. .S .. .. .. .L", 4, 2, [:loom, :spinner]),
      hand(".. L. .. .. .. .. ..", 6, 1, [:loom, :spinner]),
      hand(".. .. .. .S .. .. ..", 6, 1, [:loom, :spinner]),
    ],
    remarks: [
      remark(1, 0, :sometime(:spinner)),
      remark(5, 1, :not_once),
      remark(2, 5, :ending(6)),
      remark(2, 4, :sometime(:loom)),
    ],
  },
  Chapter {
    title: "Short-Handed",
    story: "When two machines have only two rested workers between them, both must be on duty. Stamp them so, and see what that rules out.",
    machines: [:loom, :spinner, :vat],
    crew: [
      hand("L. .. .. .S .L .. ..", 6, 1, [:loom, :spinner]),
      hand(".. S. V. .. V. S. ..", 7, 1, [:loom, :spinner, :vat]),
      hand(".. .S .. L. .. .. .S", 4, 2, [:loom, :spinner]),
      hand(".. .. .. .. .. .V ..", 4, 2, [:spinner, :vat]),
      hand("V. V. .V .. .V .. ..", 6, 1, [:vat]),
      hand(".L .. .. .L .. .. .L", 6, 1, [:loom, :spinner]),
      hand(".V .. .. V. .. .. .V", 5, 1, [:spinner, :vat]),
      hand(".. .. .. .. .. L. ..", 4, 1, [:loom, :spinner]),
    ],
    remarks: [
      remark(0, 6, :not_once),
      remark(0, 1, :sometime(:spinner)),
      remark(2, 7, :ending(3)),
    ],
  },
  Chapter {
    title: "The Wet Week",
    story: "The roof leaked on the roster, and the ink has run. If someone owes as many shifts as they have room for, you know where they’ll be.",
    machines: [:loom, :spinner, :vat],
    crew: [
      hand(".. .. .. .. .. S. .S", 4, 1, [:spinner]),
      hand(".V .. .. .. V. .. ..", 5, 1, [:vat]),
      hand(".. .. .. .. .. .S ..", 4, 2, [:spinner, :vat]),
      hand(".. .. .. .L .L .. L.", 4, 1, [:loom, :vat]),
      hand(".. .. .. .. .. .. ..", 7, 1, [:loom, :spinner, :vat]),
      hand(".. .. S. .. .. .. ..", 3, 3, [:spinner, :vat]),
      hand(".S .. .S .. .. .. ..", 6, 1, [:spinner, :vat]),
      hand(".. .. .. .. .. .. ..", 6, 1, [:loom, :spinner, :vat]),
      hand(".. .. .. .. .. .. ..", 3, 2, [:loom]),
    ],
    remarks: [
      remark(7, 6, :ending(2)),
      remark(4, 6, :sometime(:vat)),
      remark(4, 2, :not_once),
      remark(8, 7, :always_to(:loom)),
      remark(7, 4, :always_from(:loom)),
    ],
  },
  Chapter {
    title: "Steam Up",
    story: "The boiler is lit and the whole crew is in. Four machines make for more groups to keep an eye on.",
    machines: [:loom, :spinner, :vat, :boiler],
    crew: [
      hand("V. .. .. .. .. .. ..", 4, 2, [:loom, :vat, :boiler]),
      hand(".. .. .. .. .. .. ..", 5, 1, [:vat, :boiler]),
      hand(".. B. .. .. .V .. ..", 4, 2, [:vat, :boiler]),
      hand(".. .. .B .. .. .. ..", 7, 1, [:loom, :boiler]),
      hand(".V .V .. .. .. .. ..", 4, 1, [:vat]),
      hand("L. .. .. .. .. .L ..", 5, 1, [:loom, :spinner]),
      hand(".. .. .. S. .. .. ..", 7, 1, [:loom, :spinner, :boiler]),
      hand(".. .S .S .. .. .. ..", 6, 1, [:spinner, :vat]),
      hand(".. .. S. .. .. .S ..", 6, 1, [:spinner, :vat]),
      hand(".. .. .. .S .. L. ..", 4, 2, [:loom, :spinner, :vat]),
      hand(".. V. .V .. V. .. V.", 4, 1, [:spinner, :vat]),
    ],
    remarks: [
      remark(2, 8, :not_once),
      remark(2, 7, :ending(9)),
      remark(0, 6, :sometime(:loom)),
      remark(9, 5, :always_to(:loom)),
      remark(3, 1, :always_from(:boiler)),
    ],
  },
  Chapter {
    title: "Out of the Firebox",
    story: "This roster was rescued from the boiler with tongs. A few scraps and the crew’s word are all that you have, and they’re enough.",
    machines: [:loom, :spinner, :vat, :boiler],
    crew: [
      hand(".. .. .L .. .. .. ..", 6, 1, [:loom, :spinner, :vat]),
      hand(".S .. .. .. .. V. ..", 6, 1, [:spinner, :vat]),
      hand(".. .. .. .. .. .. S.", 6, 1, [:loom, :spinner, :vat]),
      hand(".. .. .V .. .L .. ..", 4, 2, [:loom, :vat]),
      hand(".. .. .. .. .. .. ..", 7, 1, [:loom, :boiler]),
      hand(".. .. .. S. .. .. ..", 6, 1, [:spinner, :boiler]),
      hand(".. .. .. .. .. .. L.", 3, 1, [:loom]),
      hand(".. .. .. .B .. .. ..", 7, 1, [:loom, :spinner, :boiler]),
      hand(".. .. V. .. V. .. ..", 3, 3, [:vat, :boiler]),
      hand(".. .. .. .. .. .. .V", 4, 1, [:vat]),
      hand(".. .. .. B. .. S. ..", 4, 2, [:spinner, :boiler]),
    ],
    remarks: [
      remark(7, 3, :not_once),
      remark(9, 2, :sometime(:vat)),
      remark(8, 2, :ending(0)),
      remark(5, 4, :always_to(:boiler)),
      remark(4, 10, :always_from(:boiler)),
      remark(2, 7, :not_once),
    ],
  },
]
