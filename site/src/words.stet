// The sentences that tell the player how things stand.
import ./pictures/liquids
import ./rules/bench { Bench }
import ./rules/pouring
import ./rules/ring { Cups, Ring }
import ./rules/solver { Hint }

pub fn cups(count: Int) -> Text { count.with_noun("cup", "cups") }

pub fn jug_name(jug: Size) -> Text { "{liquids.in_jug(jug).name} jug" }

pub fn while_building(bench: Bench, jugs: [Cups]) -> Text {
  mouth = bench.mouth() else return "Pick a ring from the shelf to begin the urn."
  urn = bench.urn()
  holds = "The urn holds {cups(pouring.capacity(urn))}."
  if pouring.lines(urn).size == jugs.size {
    return "{holds} It has a line for each jug, so try a pour."
  }

  for id in 0..bench.rings.size {
    if bench.fitted(id) is not none { return "{holds} The next ring needs a rim of {mouth}." }
  }

  "{holds} No ring on the shelf has a rim of {mouth}."
}

pub fn miss(urn: [Ring], jugs: [Cups], jug: Size) -> Text {
  level = pouring.stop(jugs, jug)
  if pouring.landing(urn, level) == :spilled {
    holds = pouring.capacity(urn)
    return "The {jug_name(jug)} spilled {cups(level - holds)}. The urn holds only {holds}."
  }

  // A line that an earlier jug met isn't one that this jug could have been meant for.
  unmet = pouring.lines(urn).filter(line => line > level - jugs[jug])
  stopped = "The {jug_name(jug)} stopped at {cups(level)}"
  nearest =
    unmet.min_by(line => (line - level).abs()) else return "{stopped}, with no line to meet."
  "{stopped}, {(nearest - level).abs()} {if level < nearest { "under" } else { "over" }} the line at {nearest}."
}

pub fn win(is_potters_shape: Bool, found: Int, ways: Int) -> Text {
  praise = if is_potters_shape {
    "It measures true, just as the potter meant."
  } else {
    "It measures true, in a shape that the potter never thought of!"
  }

  if ways == 1 { return praise }
  "{praise} You've found {found} of the {ways} ways."
}

pub fn hint(given: Hint, stacked: Int) -> Text {
  match given {
    :pour => "This urn is right as it stands. Pour!"
    :add(_) if stacked == 0 => "The potter would begin with this ring."
    :add(_) => "So far, so good. The potter would add this ring next."
    :cut_down_to(count) => "That urn couldn't meet every line, so the potter took off {(stacked - count).with_noun("ring", "rings")}."
  }
}
