// The tag that gives a painted line's level. It turns green once a jug has stopped there.
import ../game
import ../pictures/cutaway
import ../pictures/tags { Tag }
import ../pour
import ../rules/pouring
import ../rules/ring { drops_in_a_cup }

pub view LineTag(tag: Tag, zoom: F64, enlarged: F64) {
  (line, side) = (tag.line, tag.side.sign)
  wall = line.radius + cutaway.wall_thickness

  // The tag's middle, from where its line meets the outside of the wall.
  (x, y) = (side * (tag.across - wall * zoom) / enlarged, (-tag.up - line.y * zoom) / enlarged)

  if pour.drops > tag.level * drops_in_a_cup and tag.at < game.urn.size {
    <path class="drowned-line" d={line.half(:straight)}/>
  }
  <g
    class="line-tag"
    class.met={is_met(tag.level)}
    transform="translate({side * wall} {line.y}) scale({enlarged / zoom})"
  >
    <path d="M {side * 4.0 / enlarged} 0 L {x - side * tags.width / 2.0} {y}"/>
    <rect
      x={x - tags.width / 2.0}
      y={y - tags.height / 2.0}
      width={tags.width}
      height={tags.height}
      rx="6"
    />
    <text x={x} y={y}>"{tag.level}"</text>
  </g>
}

fn is_met(level: Int) -> Bool {
  jugs = game.puzzle.jugs
  for jug in 0..jugs.size {
    if pouring.stop(jugs, jug) == level { return pour.state_of(jug) == :met }
  }

  false
}
