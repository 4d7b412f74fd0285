// Which puzzle is meant. Its code goes in the page's address, and in what's saved.
import ./collection { UrnNumber }
import ./puzzle { Puzzle }

pub type Choice = numbered(UrnNumber)

pub fn Choice.code(self) -> Text {
  match self {
    :numbered(number) => "{number}"
  }
}

pub fn parse(code: Str) -> Choice? { :numbered(try UrnNumber.of(try code.to_int())) }

pub proof fn codes_read_back(choice: Choice) { claim parse(choice.code()) == some(choice) }

pub fn Choice.puzzle(self) -> Puzzle {
  match self {
    :numbered(number) => collection.numbered(number)
  }
}

// What to play after this one.
pub fn Choice.next(self) -> Choice {
  match self {
    :numbered(number) => :numbered(UrnNumber.of(number + 1) else 1)
  }
}
