// What the player is pointing at or dragging. Nothing changes until it's dropped.
import browser
import page
import extra/sortable/dragging
import ./game
import ./moves
import ./rules/bench { RingId }
import ./rules/ring { Ring }

pub type Spot = wheel | board | elsewhere

var pointed_at: RingId? = none
var is_pointing_at_put_on = false
var carried_id: RingId? = none

// A finger that rests on a ring lifts it. Until that finger strays, its press is still a tap.
data Tap { ring: RingId?, x: F64, y: F64 }
var tap: Tap? = none
var has_just_dropped = false

// In pixels. Chromium lets a quick tap stray as far.
const tap_slop = 15.0

pub var carried_over = Spot.elsewhere

pub live drag = dragging.drag<RingId>(
  on.lift: lift(value),
  on.follow: follow(),
  on.drop: put_down(),
  on.cancel: @carried_id = none,
)

// Back or Forward can change the pile under the pointer, so an id from before may be out of range.
fn in_pile(id: RingId?) -> RingId? {
  if (try id) < game.bench.rings.size { id } else { none }
}

// Any ring of the piece carries all of it.
live is_carrying_piece = @carried_id is some(id) and game.bench.board.has(id)

pub live carried: List<Ring>? = in_pile(@carried_id).map(id => {
  if @is_carrying_piece { game.piece } else { [game.bench.rings[id]].list() }
})

// The ring or the piece as it would go on the urn, if it fits.
pub live offered: List<Ring>? = offer()

pub live is_offering_piece = @offered is not none and @is_about_piece

live is_about_piece = @is_carrying_piece or @is_pointing_at_put_on and @pointed_at is none

fn offer() -> List<Ring>? {
  if @is_about_piece { return game.bench.fitted_piece() }
  id = try in_pile(if @carried_id is none { @pointed_at } else { @carried_id })
  [try game.bench.fitted(id)].list()
}

pub fn point_at(id: RingId?) { @pointed_at = id }

pub fn point_at_put_on(is_pointing: Bool) { @is_pointing_at_put_on = is_pointing }

// The piece can also be picked up by the board around it, where a tap does nothing.
pub fn press(id: RingId, event: PointerEvent, is_on_ring: Bool = true) {
  if not @drag.begin(id, event.handle) { return }
  ring = if is_on_ring { some(id) } else { none }
  @tap = if event.touch or event.pen {
    Tap { ring, x: event.client_x, y: event.client_y }
  } else {
    none
  }
}

fn lift(id: RingId) {
  @carried_id = id
  @is_pointing_at_put_on = false

  // Otherwise, letting go over the same ring would count as a click on it.
  @drag.capture_in(document.element("div.workshop"))
  follow()
}

fn follow() {
  if @tap is some(tap) and (@drag.pointer.x - tap.x).hypot(@drag.pointer.y - tap.y) > tap_slop {
    @tap = none
  }

  tip = page.Rect { x: @drag.pointer.x, y: @drag.pointer.y, width: 1.0, height: 1.0 }

  // The board is inside the niche.
  @carried_over = if page.rect(".board") is some(board) and board.overlaps(tip) {
    :board
  } else if page.rect(".niche") is some(niche) and niche.overlaps(tip) {
    :wheel
  } else {
    :elsewhere
  }
}

fn put_down() {
  @has_just_dropped = true
  id = in_pile(@carried_id.take()) else return
  if @tap is some(tap) { return moves.pick(tap.ring else return) }
  is_in_piece = game.bench.board.has(id)
  match @carried_over {
    :wheel if is_in_piece => moves.put_on()
    :wheel => if game.bench.is_on_shelf(id) { moves.add(id) }
    :board => if not is_in_piece { moves.lift(id) }
    :elsewhere => moves.take_off(id)
  }
}

// A browser may or may not follow a long press with a click, which would be a second move.
task ignore_the_click_after_a_drop {
  run while @has_just_dropped

  document.on_click(click => if click.detail > 0 { click.stop_propagation() }, capture: true)
  document.on_pointerdown(_ => @has_just_dropped = false, capture: true)
}

pub fn let_go() {
  @drag.stop()
  @carried_id = none
  @pointed_at = none
  @is_pointing_at_put_on = false
}

task let_go_of_the_old_pile {
  restart on game.chosen

  let_go()
}
