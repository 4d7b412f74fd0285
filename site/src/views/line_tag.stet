// The tag that gives a painted line's level. It turns green once a jug has stopped there.
import ../game
import ../pictures/cutaway
import ../pictures/staging { Scale }
import ../pictures/tags { Tag }
import ../pour
import ../rules/pouring
import ../rules/ring { drops_in_a_cup }

// From the outside of the wall to the start of a tag's pointer, in the stage's units.
const pointer_gap = 4.0

// It's placed in the urn's units, where its line meets the outside of the wall, and is drawn from
// there in a tag's units.
pub view LineTag(tag: Tag, scale: Scale) {
  (line, side) = (tag.line, tag.side.sign)
  wall = line.radius + cutaway.wall_thickness

  // The tag's middle.
  x = scale.stage_to_tag(side * (tag.across - scale.urn_to_stage(wall)))
  y = scale.stage_to_tag(-tag.up - scale.urn_to_stage(line.y))

  if pour.drops > tag.level * drops_in_a_cup and tag.at < game.urn.size {
    <path class="drowned-line" d={line.half(:straight)}/>
  }
  <g
    class="line-tag"
    class.met={is_met(tag.level)}
    transform="translate({side * wall} {line.y}) scale({scale.tag_to_urn(1.0)})"
  >
    <path d="M {scale.stage_to_tag(side * pointer_gap)} 0 L {x - side * tags.width / 2.0} {y}"/>
    <rect
      x={x - tags.width / 2.0}
      y={y - tags.height / 2.0}
      width={tags.width}
      height={tags.height}
      rx="6"
    />
    <text x={x} y={y}>"{tag.level}"</text>
  </g>
}

fn is_met(level: Int) -> Bool {
  jugs = game.puzzle.jugs
  for jug in 0..jugs.size {
    if pouring.stop(jugs, jug) == level { return pour.state_of(jug) == :met }
  }

  false
}
