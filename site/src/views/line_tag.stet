// The tag that gives a painted line's level. It turns green once a jug has stopped there.
import ../game
import ../pictures/cutaway
import ../pictures/profile { Circle }
import ../pour
import ../rules/pouring
import ../rules/ring { Ring, drops_in_a_cup }

const tag_height = 32.0

// It's for the urn's ring number `at`, and draws nothing if that ring is plain.
pub view LineTag(urn: [Ring], at: Size, zoom: F64) {
  line = line_of(urn, at) else return
  level = pouring.line_level(urn, at) else return
  side = if is_on_left(urn, at, zoom) { -1.0 } else { 1.0 }

  if pour.drops > level * drops_in_a_cup and at < game.urn.size {
    <path class="drowned-line" d={line.half(:straight)}/>
  }
  <g
    class="line-tag"
    class.met={is_met(level)}
    transform="translate({side * (line.radius + cutaway.wall_thickness)} {line.y}) scale({1.0 / zoom})"
  >
    <path d="M {side * 4.0} 0 H {side * 26.0}"/>
    <rect x={side * 50.0 - 24.0} y={-tag_height / 2.0} width="48" height={tag_height} rx="6"/>
    <text x={side * 50.0}>"{level}"</text>
  </g>
}

fn line_of(urn: [Ring], at: Size) -> Circle? {
  profile.painted_line(urn[at], base: profile.height(urn[..at]))
}

// A tag is on the right, unless it would cover the one under it there.
fn is_on_left(urn: [Ring], at: Size, zoom: F64) -> Bool {
  if at == 0 { return false }
  (some(lower), some(upper)) = (line_of(urn, at - 1), line_of(urn, at)) else return false
  (lower.y - upper.y) * zoom < tag_height + 2.0 and not is_on_left(urn, at - 1, zoom)
}

fn is_met(level: Int) -> Bool {
  jugs = game.puzzle.jugs
  for jug in 0..jugs.size {
    if pouring.stop(jugs, jug) == level { return pour.state_of(jug) == :met }
  }

  false
}
