// The twelve urns of the cabinet, from the easiest to the hardest.
import ./puzzle { Pattern, Puzzle }
import ./ring { Ring }

pub type UrnNumber = Int where 1 <= it <= urn_count
pub const urn_count = 12

pub fn numbered(number: UrnNumber) -> Puzzle {
  Puzzle.of(patterns[number - 1], number) else panic("urn {number} breaks the rules")
}

const patterns: List<Pattern> = [
  Pattern {
    name: "The Beaker",
    design: [Ring(3, 4, cups: 6, line: 4), Ring(4, 4, cups: 6), Ring(4, 5, cups: 7, line: 2)],
  },
  Pattern {
    name: "The Honey Pot",
    design: [
      Ring(3, 5, cups: 10, belly: 1, line: 3),
      Ring(5, 3, cups: 9, belly: 1, line: 7),
      Ring(3, 4, cups: 4, line: 3),
    ],
  },
  Pattern {
    name: "The Goblet",
    design: [
      Ring(4, 2, cups: 4, line: 3),
      Ring(2, 2, cups: 2),
      Ring(2, 5, cups: 9, belly: 1, line: 4),
      Ring(5, 5, cups: 10, line: 6),
    ],
  },
  Pattern {
    name: "The Olive Jar",
    design: [
      Ring(3, 5, cups: 8),
      Ring(5, 5, cups: 10, belly: 1, line: 3),
      Ring(5, 3, cups: 7, line: 5),
      Ring(3, 4, cups: 4, line: 1),
    ],
    spares: [Ring(3, 5, cups: 8, belly: 1)],
  },
  Pattern {
    name: "The Gourd",
    design: [
      Ring(4, 4, cups: 14, belly: 2),
      Ring(4, 2, cups: 4, line: 3),
      Ring(2, 3, cups: 5, belly: 2, line: 3),
      Ring(3, 2, cups: 3),
      Ring(2, 3, cups: 3, line: 2),
    ],
    spares: [Ring(3, 4, cups: 4)],
  },
  Pattern {
    name: "The Mixing Bowl",
    design: [
      Ring(4, 2, cups: 4),
      Ring(2, 5, cups: 9, belly: 1, line: 7),
      Ring(5, 5, cups: 7),
      Ring(5, 4, cups: 8, line: 6),
      Ring(4, 6, cups: 10, line: 3),
    ],
    spares: [Ring(4, 2, cups: 4, belly: 1), Ring(6, 4, cups: 12)],
  },
  Pattern {
    name: "The Amphora",
    design: [
      Ring(3, 2, cups: 3),
      Ring(2, 5, cups: 6),
      Ring(5, 6, cups: 14, line: 9),
      Ring(6, 3, cups: 9, belly: 1, line: 4),
      Ring(3, 3, cups: 3, line: 1),
      Ring(3, 4, cups: 6, line: 2),
    ],
    spares: [Ring(5, 3, cups: 5)],
  },
  Pattern {
    name: "The Oil Flask",
    design: [
      Ring(3, 2, cups: 3),
      Ring(2, 4, cups: 4, line: 1),
      Ring(4, 4, cups: 5),
      Ring(4, 4, cups: 5, line: 3),
      Ring(4, 2, cups: 3, line: 1),
      Ring(2, 2, cups: 2),
      Ring(2, 3, cups: 3, line: 1),
    ],
    spares: [Ring(4, 2, cups: 3)],
  },
  Pattern {
    name: "The Lantern",
    design: [
      Ring(5, 3, cups: 8),
      Ring(3, 3, cups: 7, belly: 2, line: 2),
      Ring(3, 3, cups: 4, line: 1),
      Ring(3, 4, cups: 10, belly: 2, line: 6),
      Ring(4, 3, cups: 5),
      Ring(3, 3, cups: 4, belly: 1),
      Ring(3, 5, cups: 5, line: 3),
    ],
    spares: [Ring(4, 5, cups: 8, belly: 1), Ring(3, 3, cups: 5, belly: 1)],
  },
  Pattern {
    name: "The Water Carrier",
    design: [
      Ring(4, 3, cups: 6),
      Ring(3, 5, cups: 5),
      Ring(5, 6, cups: 12, line: 4),
      Ring(6, 6, cups: 14, belly: 1, line: 9),
      Ring(6, 3, cups: 7),
      Ring(3, 3, cups: 3, line: 1),
      Ring(3, 5, cups: 6, line: 4),
    ],
    spares: [Ring(3, 6, cups: 12, belly: 1), Ring(4, 3, cups: 7, belly: 1), Ring(6, 5, cups: 13)],
  },
  Pattern {
    name: "The Pagoda",
    design: [
      Ring(5, 6, cups: 12),
      Ring(6, 4, cups: 11, line: 6),
      Ring(4, 5, cups: 7, line: 3),
      Ring(5, 3, cups: 8),
      Ring(3, 4, cups: 6, line: 2),
      Ring(4, 2, cups: 3),
      Ring(2, 3, cups: 4, belly: 1, line: 3),
      Ring(3, 2, cups: 3, line: 2),
    ],
    spares: [Ring(5, 4, cups: 11, belly: 1), Ring(3, 5, cups: 8, belly: 1), Ring(3, 4, cups: 6)],
  },
  Pattern {
    name: "The Great Urn",
    design: [
      Ring(5, 3, cups: 5),
      Ring(3, 3, cups: 5, belly: 1),
      Ring(3, 5, cups: 7, line: 5),
      Ring(5, 6, cups: 13, line: 7),
      Ring(6, 6, cups: 14, belly: 1, line: 6),
      Ring(6, 4, cups: 9, line: 5),
      Ring(4, 3, cups: 6, line: 4),
      Ring(3, 3, cups: 3),
      Ring(3, 5, cups: 7, line: 2),
    ],
    spares: [Ring(6, 3, cups: 7), Ring(4, 5, cups: 6), Ring(3, 4, cups: 6)],
  },
]
