// Reads the text of a save. If it's damaged, this rescues each urn, piece and win that it can.
import json
import ./bench { Bench }
import ./choice
import ./records { Progress, SavedUrn }
import ./ring { Ring }

// There's no progress if the text isn't even a JSON object.
pub data Reading { progress: Progress?, is_damaged: Bool }

pub fn read(text: Str) -> Reading {
  // A piece is never left without an urn, where an earlier win would be set out and take its rings.
  claim if result.progress is some(progress) {
    every code, _ in progress.pieces { progress.urn_left_in(code) is not none }
  }

  if json.try_decode<Progress>(text) is some(whole) and is_sound(whole) {
    return Reading { progress: whole, is_damaged: false }
  }

  Reading { progress: salvaged(text), is_damaged: true }
}

// Each code names a puzzle, no puzzle has two urns, and each piece has one.
fn is_sound(progress: Progress) -> Bool {
  if progress.on_wheel is some(urn) {
    if not is_code(urn.code) or progress.set_aside.has(urn.code) { return false }
  }

  progress.set_aside.all((code, _) => is_code(code))
    and progress.wins.all(win => is_code(win.code))
    and progress.pieces.all((code, _) => progress.urn_left_in(code) is not none)
}

fn is_code(text: Str) -> Bool { choice.parse(text) is some(chosen) and chosen.code() == text }

// Reads each urn, piece and win by itself, and leaves out any that can't be read.
fn salvaged(text: Str) -> Progress? {
  // A damaged code may be the same as another.
  options = json.Options { allow_duplicates: true, keep_deeper_raw: true }
  doc = json.parse_with(text, options) catch _ { return none }
  if doc.root().as_object() is none { return none }

  var set_aside = by_code(doc.at("set_aside"))
  var on_wheel: SavedUrn? = none
  if doc.at("on_wheel").at("code").as_text() is some(code) and is_code(code) {
    // If an urn that's set aside has this code too, the right one of the two goes on the wheel.
    rings = right_one(code, set_aside.get(code), rings_in(doc.at("on_wheel").at("rings")))
    on_wheel = SavedUrn { code, rings: rings else [] }
    set_aside.retain((other, _) => other != code)
  }

  // A piece whose urn is lost gets a bare wheel.
  pieces = by_code(doc.at("pieces"))
  for code, _ in pieces {
    if not set_aside.has(code) and on_wheel?.code != code { set_aside[code] = [] }
  }

  var wins = List<SavedUrn>()
  for node in doc.at("wins").as_list() else json.no_items {
    win = json.try_decode<SavedUrn>(node.json()) else continue
    if is_code(win.code) { wins.push(win) }
  }

  Progress.of(on_wheel, set_aside, wins, pieces)
}

fn rings_in(node: json.Node) -> List<Ring>? { json.try_decode<List<Ring>>(node.json()) }

fn by_code(node: json.Node) -> Map<Text, List<Ring>> {
  var found = Map<Text, List<Ring>>()
  for member in node.as_object() else json.no_members {
    code = member.name
    if not is_code(code) { continue }
    found[code] = right_one(code, found.get(code), rings_in(member.value)) else continue
  }

  found
}

// If two have the same code, one belongs to another puzzle, and this puzzle's pile tells which. The
// earlier is kept only if the pile can make it, and the later is empty or can't be made.
fn right_one(code: Str, earlier: List<Ring>?, later: List<Ring>?) -> List<Ring>? {
  match (earlier, later) {
    (_, none) => earlier
    (some(first), some(second))
      if can_make(code, first) and (second.is_empty() or not can_make(code, second)) => earlier
    else => later
  }
}

fn can_make(code: Str, rings: [Ring]) -> Bool {
  choice.parse(code) is some(chosen) and Bench.rebuilt(chosen.puzzle().pile, rings).urn() == rings
}
