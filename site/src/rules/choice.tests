import crc

test "the collection is played in order, and then fresh piles follow" {
  expect Choice.numbered(11).next(5) == :numbered(12)
  expect Choice.numbered(12).next(5) == :fresh(:large, 5)
  expect Choice.fresh(:small, 1).next(5) == :fresh(:small, 5)
}

test "the next pile isn't the one that's just been won, even if its seed is drawn again" {
  seed: Seed = each(0, 5, 99_999)
  expect Choice.fresh(:small, seed).next(seed) != :fresh(:small, seed)
}

// People have links to these puzzles, and saved wins of them. So if a test below fails, put the
// puzzle back as it was, and give the new one an address of its own.

// The jugs, and then each ring as it lies on the shelf: its rims, its cups and any line. A
// bracket between the rims is a belly.
fn written_out(code: Str) -> Text {
  puzzle = (parse(code) else panic("{code} isn't a code")).puzzle()
  rings = puzzle.pile.map(ring => {
    line = if ring.line is some(cups) { " line {cups}" } else { "" }
    "{ring.shape.bottom}{["-", "(", "(("][ring.shape.belly]}{ring.shape.top} {ring.cups}{line}"
  })

  "jugs {puzzle.jugs.map(cups => "{cups}").join(" ")}, {rings.join(", ")}"
}

fn checksum(codes: [Text]) -> u32 {
  crc.crc32(0, codes.map(code => written_out(code)).join("\n"))
}

test "an address keeps its jugs and its rings, in their order and the same way up" {
  expect written_out("small-2027")
    == "jugs 14 15 6, 2-3 3 line 1, 5(5 12 line 8, 2(3 4, 6(3 12, 2(5 6, 5-6 10 line 2"
  expect written_out("medium-2027")
    == "jugs 15 10 13 5, 6-3 7, 3-3 4, 4-3 4 line 1, 2-5 4, 3(5 7, 6-5 11 line 3, 3-4 5, "
      + "6-3 10 line 7, 3-2 3 line 2"
  expect written_out("large-2027")
    == "jugs 11 9 18 13 10, 3(4 8, 4-5 7, 3-4 5, 5-5 12 line 5, 5-5 12 line 6, 4-4 7 line 2, "
      + "5(4 11, 5-5 11 line 6, 3-4 5, 3-3 4, 5-3 5, 3-3 4 line 2"
}

test "the twelve urns never change" {
  expect checksum(List.filled_by(12, at => "{at + 1}")) == 4184606724
}

// A change to a rare branch of the potter would leave most seeds as they were.
test "nor do a hundred piles of each size, from the first seed to the last" {
  (size, expected) = each(("small", 2918901745), ("medium", 3830366190), ("large", 1314958655))
  seeds = List.filled_by(100, at => at * 1010) + [99_999]
  expect checksum(seeds.map(seed => "{size}-{seed}")) == expected
}
