// Which puzzle is meant. Its code goes in the page's address, and in what's saved.
import ./collection { UrnNumber }
import ./potter { PileSize, Seed }
import ./puzzle { Puzzle }

pub type Choice = numbered(UrnNumber) | fresh(size: PileSize, seed: Seed)

// Such as "7" or "medium-4821".
pub fn Choice.code(self) -> Text {
  match self {
    :numbered(number) => "{number}"
    :fresh(size, seed) => "{size.name}-{seed}"
  }
}

pub fn parse(code: Str) -> Choice? {
  (first, rest) = code.cut('-')
  seed = rest else return :numbered(try UrnNumber.of(try first.to_int()))
  :fresh(try PileSize.from_name(first), try Seed.of(try seed.to_int()))
}

pub proof fn codes_read_back(choice: Choice) { claim parse(choice.code()) == some(choice) }

pub fn Choice.puzzle(self) -> Puzzle {
  match self {
    :numbered(number) => collection.numbered(number)
    :fresh(size, seed) => potter.throw(size, seed, "Pile No. {seed}")
  }
}

// What to play after this one. Once the collection is done, it's a fresh pile from `seed`.
pub fn Choice.next(self, seed: Seed) -> Choice {
  claim result != self

  match self {
    :numbered(number) => if UrnNumber.of(number + 1) is some(next) {
      :numbered(next)
    } else {
      :fresh(:large, seed)
    }
    :fresh(size, _) => @another_pile(size, seed)
  }
}

// The fresh pile from `seed`, or from a neighboring seed if that would be this very pile.
pub fn Choice.another_pile(self, size: PileSize, seed: Seed) -> Choice {
  claim result != self

  if self != :fresh(size, seed) { return :fresh(size, seed) }
  :fresh(size, if seed == 0 { 1 } else { seed - 1 })
}
