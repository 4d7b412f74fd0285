import ../testing/calipers
import ./potter { PileSize }
import ./solver

const design: List<Ring> = [Ring(3, 4, cups: 6, line: 4), Ring(4, 5, cups: 7, line: 3)]

test "the jugs hold what lies between the lines" {
  puzzle = Puzzle.of(Pattern { name: "A cup", design }, 1) else panic("it was refused")
  expect puzzle.jugs == [4, 5]
  expect puzzle.is_potters_shape(design) and not puzzle.is_potters_shape(design[..1])
}

test "the potter's shape has rings as tall as the potter's, wherever their lines are" {
  puzzle = Puzzle.of(Pattern { name: "A cup", design }, 1) else panic("it was refused")
  expect puzzle.is_potters_shape([design[0], Ring(4, 5, cups: 7)])
  expect not puzzle.is_potters_shape([design[0], Ring(4, 5, cups: 8, line: 3)])
}

test "it's still the potter's shape if two straight rings have changed places" {
  (short, tall) = (Ring(4, 4, cups: 5), Ring(4, 4, cups: 7))
  pattern = Pattern { name: "A mug", design: [design[0], short, tall, design[1]] }
  puzzle = Puzzle.of(pattern, 1) else panic("it was refused")
  expect puzzle.is_potters_shape([design[0], tall, short, design[1]])
  expect not puzzle.is_potters_shape([design[0], tall, design[1]])
}

test "a pattern is refused if two jugs are equal, a spare has a line, or there are no lines" {
  equal_jugs: List<Ring> = [design[0], Ring(4, 5, cups: 7, line: 2)]
  expect Puzzle.of(Pattern { name: "", design: equal_jugs }, 1) is none
  expect Puzzle.of(Pattern { name: "", design, spares: [design[0]] }, 1) is none
  expect Puzzle.of(Pattern { name: "", design: [Ring(3, 3, cups: 3)] }, 1) is none
}

test "a pattern is refused if its own rings don't join" {
  expect Puzzle.of(Pattern { name: "", design: [design[0], Ring(5, 5, cups: 7, line: 3)] }, 1)
    is none
}

fn measure_alike(urn: [Ring], other: [Ring]) -> Bool {
  height = calipers.height(urn)
  calipers.height(other).is_near(height, 0.01)
    and List.filled_by(40, step => height * F64(step) / 39.0).all(at => {
      calipers.radius(urn, at).is_near(calipers.radius(other, at), 0.01)
    })
}

test "a win is in the potter's shape exactly when calipers can't tell them apart" {
  set_time_limit(120s)
  size = each(PileSize.small, PileSize.medium, PileSize.large)
  for seed in 0..300 {
    puzzle = potter.throw(size, seed, "A pile")
    for urn in solver.winning_urns(Bench(puzzle.pile), puzzle.jugs) {
      expect puzzle.is_potters_shape(urn) == measure_alike(urn, puzzle.design)
    }
  }
}
