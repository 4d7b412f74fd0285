// Where the urn's line tags go. staging.stet names the units, and heights are measured up from the
// urn's foot.
import ../rules/pouring
import ../rules/ring { Ring }
import ./cutaway
import ./profile { Circle }
import ./staging { Scale }

// A tag and its text, in a tag's units. The text is set in views/line_tag.css.
pub const width = 48.0
pub const height = 32.0
const text_size = 23.0

// In pixels.
const smallest_text = 11.5

// How much a tag has to be enlarged, when one of the stage's units is this many pixels.
pub fn enlargement(pixels_a_unit: F64) -> F64 {
  max(smallest_text / text_size / pixels_a_unit, 1.0)
}

// The rest of this file is in the stage's units, apart from a tag's `line`, which is in the urn's.
const pointer_length = 26.0
const margin = 4.0

// The niche's arch comes down further on the left.
pub table Side | sign: F64 | ceiling: F64 {
  left         | -1.0      | 480.0
  right        | 1.0       | 585.0
}

// The tag of the urn's ring number `at`. Its middle is `across` from the urn's axis, and `up` high.
pub data Tag { key at: Size, level: Int, line: Circle, side: Side, across: F64, up: F64 }

// A tag is level with its line, and on the right unless it would cover another there. If the left
// is taken too, it moves up, but the tags stay in the order of their lines.
pub fn laid_out(urn: [Ring], scale: Scale) -> List<Tag> {
  (wide, high) = (scale.tag_to_stage(width), scale.tag_to_stage(height))
  var tags = List<Tag>()
  for (at, line) in profile.painted_lines(urn) {
    level = pouring.line_level(urn, at) else continue
    on_right = lowest_free(tags, :right, scale.urn_to_stage(-line.y), scale)
    on_left = lowest_free(tags, :left, scale.urn_to_stage(-line.y), scale)
    side: Side = if on_left < on_right { :left } else { :right }
    beside_wall = scale.urn_to_stage(line.radius + cutaway.wall_thickness) + pointer_length
    across = min(beside_wall, staging.to_side - margin - wide) + wide / 2.0
    tags.push(Tag { at, level, line, side, across, up: min(on_left, on_right) })
  }

  // One that's then too high comes down, and pushes those under it.
  for at in reverse 0..tags.size {
    side = tags[at].side
    var up = min(tags[at].up, side.ceiling - high / 2.0)
    for upper in tags[at + 1..] { up = min(up, upper.up - spacing(side, upper.side, scale)) }
    tags[at].up = up
  }

  tags
}

fn lowest_free(under: [Tag], side: Side, wanted: F64, scale: Scale) -> F64 {
  var up = wanted
  for lower in under { up = max(up, lower.up + spacing(side, lower.side, scale)) }
  up
}

// The least distance from the middle of one tag up to the next.
fn spacing(side: Side, other: Side, scale: Scale) -> F64 {
  scale.tag_to_stage(if side == other { height + 2.0 } else { 4.0 })
}
