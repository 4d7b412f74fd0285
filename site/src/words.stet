// The sentences that tell the player how things stand.
import ./pictures/liquids
import ./rules/bench { Bench }
import ./rules/piece
import ./rules/pouring
import ./rules/ring { Cups, Ring }
import ./rules/solver { Hint }

pub fn cups(count: Int) -> Text { count.with_noun("cup", "cups") }

pub fn jug_name(jug: Size) -> Text { "{liquids.in_jug(jug).name} jug" }

// As in "4, 14 and 20".
pub fn in_a_list(numbers: [Int]) -> Text {
  items = numbers.map(number => "{number}")
  if items.size < 2 { return items.join("") }
  "{items[..items.size - 1].join(", ")} and {items[items.size - 1]}"
}

// What the stage shows, for someone who can't see it.
pub fn describe_urn(rings: [Ring]) -> Text {
  if rings.is_empty() { return "The bare wheel" }
  levels = pouring.lines(rings)
  lines = match levels.size {
    0 => "no lines"
    1 => "a line at {cups(levels[0])}"
    else => "lines at {in_a_list(levels)} cups"
  }

  "An urn of {rings.size.with_noun("ring", "rings")}, with {lines}"
}

// What the board shows, for someone who can't see it.
pub fn describe_piece(bench: Bench) -> Text {
  rings = bench.piece()
  (some(lowest), some(highest)) = (rings.first(), rings.last()) else return "The board is empty."
  numbers = in_a_list(bench.board.map(id => id + 1))
  which = if rings.size == 1 { "ring {numbers}" } else { "rings {numbers}, from the bottom up" }
  holds = match piece.figures(rings) {
    [whole] => "It holds {cups(whole)}, and has no line."
    figures => "It's marked off into {in_a_list(figures)} cups."
  }

  "The piece is {which}. Rim {lowest.shape.bottom} below and {highest.shape.top} above. {holds}"
}

// The preview of the piece, for someone who can't see it.
pub fn if_put_on(bench: Bench) -> Text? {
  "It would make {describe_urn(bench.urn() + try bench.fitted_piece()).lower_ascii()}."
}

pub fn cannot_stack(mouth: Int) -> Text { "That ring won't join. It has no rim of {mouth}." }

pub const cannot_flip = "Flipped there, its rims wouldn't join. Take it off first."

pub const already_lifted = "That ring is on the board already."

pub fn cannot_lift(count: Int, rim: Int) -> Text {
  if count == 1 {
    return "That ring won't join the piece. It has no rim of {rim}."
  }

  "Those rings won't join the piece. They have no rim of {rim} at either end."
}

pub fn cannot_put_on(mouth: Int) -> Text {
  "The piece won't join the urn. It has no rim of {mouth} at either end."
}

pub fn while_building(bench: Bench, jugs: [Cups]) -> Text {
  if bench.stack.is_empty() and not bench.board.is_empty() {
    return "The wheel is bare. Begin the urn with the piece, or with a ring from the shelf."
  }

  mouth = bench.mouth() else return "Pick a ring from the shelf to begin the urn."
  urn = bench.urn()
  holds = "The urn holds {cups(pouring.capacity(urn))}."
  if pouring.lines(urn).size == jugs.size {
    return "{holds} It has a line for each jug, so try a pour."
  }

  needs = "{holds} The next ring needs a rim of {mouth}."
  if bench.fitted_piece() is not none { return needs }
  for id in 0..bench.rings.size {
    if bench.fitted(id) is not none { return needs }
  }

  "{holds} No ring on the shelf has a rim of {mouth}."
}

pub fn while_pouring(jug: Size) -> Text { "Pouring the {jug_name(jug)}…" }

pub fn miss(urn: [Ring], jugs: [Cups], jug: Size) -> Text {
  level = pouring.stop(jugs, jug)
  if pouring.landing(urn, level) == :spilled {
    holds = pouring.capacity(urn)
    return "The {jug_name(jug)} spilled {cups(level - holds)}. The urn holds only {holds}."
  }

  // A line that an earlier jug met isn't one that this jug could have been meant for.
  unmet = pouring.lines(urn).filter(line => line > level - jugs[jug])
  stopped = "The {jug_name(jug)} stopped at {cups(level)}"
  nearest =
    unmet.min_by(line => (line - level).abs()) else return "{stopped}, with no line to meet."
  "{stopped}, {(nearest - level).abs()} {if level < nearest { "under" } else { "over" }} the line at {nearest}."
}

pub fn win(is_potters_shape: Bool, found: Int, ways: Int) -> Text {
  praise = if is_potters_shape {
    "It measures true, just as the potter meant."
  } else {
    "It measures true, in a shape that the potter never thought of!"
  }

  if ways == 1 { return praise }
  "{praise} You've found {found} of the {ways} ways."
}

pub fn broken_link(opened: Str) -> Text { "That link doesn't name a puzzle, so here is {opened}." }

pub const unreadable_link = "That link's urn couldn't be read."

pub fn linked_urn(would_replace_own: Bool) -> Text {
  welcome = "Here's the urn from the link."
  if not would_replace_own { return welcome }
  "{welcome} Playing on replaces yours. Undo brings yours back."
}

pub fn with_damage_warning(notice: Text?) -> Text {
  warning = "Some of what was saved couldn't be read."
  if notice is some(said) { "{said} {warning}" } else { warning }
}

pub fn hint(given: Hint, stacked: Int) -> Text {
  match given {
    :pour => "This urn is right as it stands. Pour!"
    :add(_) if stacked == 0 => "This ring makes a good start."
    :add(_) => "So far, so good. Here's a ring that can come next."
    :flip(_) => "One ring was upside down, so it's been flipped."
    :cut_down_to(count) => "That urn couldn't meet every line, so {(stacked - count).with_noun("ring", "rings")} had to come off."
    :put_on(_) => "Your piece goes here."
    :take_apart => "That piece couldn't be used whole, so it's been taken apart."
  }
}
