// What the stage shows of a pour: the jug, its stream, the bands, and whatever spills.
import ../game
import ../pictures/cutaway
import ../pictures/liquids { Jug, Liquid }
import ../pictures/profile
import ../pour
import ../rules/pouring
import ../rules/ring { drops_in_a_cup }

live bands = liquids.bands(game.urn, game.puzzle.jugs, pour.drops)
live spilled_drops = pour.drops - pouring.capacity(game.urn) * drops_in_a_cup

pub view Contents() {
  if @bands.last() is some(band) {
    <path class="surface" fill={band.liquid.color} d={profile.top(band.wall).half(:far_side)}/>
  }
  for band in @bands {
    <path
      class="band"
      fill={band.liquid.color}
      d={profile.outline(band.wall, :straight, :straight)}
    />
    <path fill="url(#roundness)" d={profile.outline(band.wall, :straight, :straight)}/>
  }
  if @spilled_drops > 0 and pour.phase is :pouring(jug) | :missed(jug) {
    <Spill liquid={liquids.in_jug(jug)}/>
  }
}

// It runs down the outside of the urn, and makes a puddle on the wheel.
view Spill(liquid: Liquid) {
  live wall = profile.of_urn(game.urn).map(circle => circle.widened(cutaway.wall_thickness))
  live puddle = min(@wall[0].radius + 3.0 * F64(@spilled_drops).sqrt(), 155.0)

  <g class="spill" fill={liquid.color}>
    <path d={profile.cut_edges(@wall, 5.0)}/>
    <path d="M {-@puddle} 11 a {@puddle} {@puddle * profile.tilt * 0.8} 0 0 0 {2.0 * @puddle} 0 Z"/>
  </g>
}

// The jug is the same size at any zoom.
pub view PouringJug(jug: Size, zoom: F64) {
  live liquid = liquids.in_jug(jug)
  live spout = -profile.height(game.urn) - 42.0 / zoom
  live surface = @bands.last().map(band => profile.top(band.wall).y) else 0.0
  live scale = 1.15 * liquids.jug_scale(game.puzzle.jugs[jug]) / zoom

  if pour.is_flowing {
    <g stroke={@liquid.color}>
      <path class="stream" d="M 0 {@spout} V {@surface - 3.0}"/>
      <path class="glint" d="M 0 {@spout} V {@surface - 3.0}"/>
      <ellipse class="ripple" cy={@surface - 4.0} rx="30" ry="4"/>
    </g>
  }
  <g transform="translate(0 {@spout}) scale({@scale})">
    <g class="tipping">
      <g transform="translate({-liquids.spout_x} {-liquids.spout_y})"><Jug liquid={@liquid}/></g>
    </g>
  </g>
}
