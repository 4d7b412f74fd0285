// Where the urn's line tags go. These are the stage's units, which its zoom doesn't change, and
// heights are measured up from the urn's foot.
import ../rules/pouring
import ../rules/ring { Ring }
import ./cutaway
import ./profile { Circle }

// A tag and its text as they're drawn on a large screen. The text is set in views/line_tag.css.
pub const width = 48.0
pub const height = 32.0
const text_size = 23.0

// In pixels.
const smallest_text = 11.5

// How many times that size a tag has to be, when one of the stage's units is this many pixels.
pub fn enlargement(pixels_a_unit: F64) -> F64 {
  max(smallest_text / text_size / pixels_a_unit, 1.0)
}

const pointer_length = 26.0
const stage_edge = 260.0

// The niche's arch comes down further on the left.
pub table Side | sign: F64 | ceiling: F64 {
  left         | -1.0      | 480.0
  right        | 1.0       | 585.0
}

// The tag of the urn's ring number `at`. Its middle is `across` from the urn's axis, and `up` high.
pub data Tag { key at: Size, level: Int, line: Circle, side: Side, across: F64, up: F64 }

// A tag is level with its line, and on the right unless it would cover another there. If the left
// is taken too, it moves up, but the tags stay in the order of their lines.
pub fn laid_out(urn: [Ring], zoom: F64, enlarged: F64) -> List<Tag> {
  var tags = List<Tag>()
  for (at, line) in profile.painted_lines(urn) {
    level = pouring.line_level(urn, at) else continue
    on_right = lowest_free(tags, :right, -line.y * zoom, enlarged)
    on_left = lowest_free(tags, :left, -line.y * zoom, enlarged)
    side: Side = if on_left < on_right { :left } else { :right }
    beside_wall = (line.radius + cutaway.wall_thickness) * zoom + pointer_length
    across = min(beside_wall, stage_edge - 4.0 - width * enlarged) + width * enlarged / 2.0
    tags.push(Tag { at, level, line, side, across, up: min(on_left, on_right) })
  }

  // One that's then too high comes down, and pushes those under it.
  for at in reverse 0..tags.size {
    side = tags[at].side
    var up = min(tags[at].up, side.ceiling - height * enlarged / 2.0)
    for upper in tags[at + 1..] { up = min(up, upper.up - spacing(side, upper.side, enlarged)) }
    tags[at].up = up
  }

  tags
}

fn lowest_free(under: [Tag], side: Side, wanted: F64, enlarged: F64) -> F64 {
  var up = wanted
  for lower in under { up = max(up, lower.up + spacing(side, lower.side, enlarged)) }
  up
}

// The least distance from the middle of one tag up to the next.
fn spacing(side: Side, other: Side, enlarged: F64) -> F64 {
  enlarged * if side == other { height + 2.0 } else { 4.0 }
}
