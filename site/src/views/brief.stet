// What the niche shows while the wheel is bare: the task, over a chalk sketch of it.
import math { pi }
import ../game
import ../hand
import ../pictures/liquids { Band }
import ../pictures/ornaments
import ../pictures/profile
import ../rules/pouring
import ../rules/ring { Ring, drops_in_a_cup }
import ../words

// This urn is in no puzzle, so it gives nothing away. The jugs are scaled to fill it to the neck.
const sketched: List<Ring> = [
  Ring(3, 5, cups: 7),
  Ring(5, 5, cups: 14, belly: 1),
  Ring(5, 3, cups: 5),
  Ring(3, 4, cups: 4),
]

const sketched_drops = 27 * drops_in_a_cup
const tag_width = 34.0

live stops = List.filled_by(game.puzzle.jugs.size, jug => pouring.stop(game.puzzle.jugs, jug))

pub view Brief() {
  <g class="brief">
    <text y="-495">"Build any urn with lines at"</text>
    <text class="levels" y="-447">"{words.in_a_list(@stops)} cups"</text>
    <g class="sketch" class.hidden={hand.offered is not none} transform="scale(1.15)"><Sketch/></g>
  </g>
}

live bands = List.filled_by(@stops.size, jug => sketch_band(jug))

fn sketch_band(jug: Size) -> Band {
  total = @stops[@stops.size - 1]
  (from, to) = (@stops[jug] - game.puzzle.jugs[jug], @stops[jug])
  wall = profile.between(sketched, from * sketched_drops / total, to * sketched_drops / total)
  Band { liquid: liquids.in_jug(jug), wall: wall else panic("a jug is less than a drop") }
}

view Sketch() {
  live wall = profile.of_urn(sketched).map(circle => circle.widened(7.0))
  live mouth = profile.top(@wall)

  for band in @bands {
    <path
      class="wash"
      fill={band.liquid.color}
      d={profile.outline(band.wall, :straight, :straight)}
    />
  }
  for band in @bands {
    <path class="line" d={profile.top(band.wall).half(:straight)}/>
  }
  <g class="chalk">
    <path d={profile.outline(@wall, :far_side, :straight)}/>
    <path d={@mouth.half(:near_side)}/>
    <path d={ornaments.handle(@wall, pi / 2.0)}/>
    <path d={ornaments.handle(@wall, -pi / 2.0)}/>
  </g>
  for jug, band in @bands {
    // Each tag has a column of its own, since two lines can be close together.
    x = (tag_width + 1.0) * (F64(jug) - F64(@bands.size - 1) / 2.0)
    <g class="level" transform="translate({x} {profile.top(band.wall).y})">
      <rect x={-tag_width / 2.0} y="-13" width={tag_width} height="26" rx="5"/>
      <text>"{@stops[jug]}"</text>
    </g>
  }
}
