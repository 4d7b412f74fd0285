// The ring that the player is pointing at or dragging. Nothing changes until it's dropped.
import browser
import page
import extra/sortable/dragging
import ./game
import ./rules/bench { RingId }
import ./rules/ring { Ring }

var pointed_at: RingId? = none
var carried_id: RingId? = none
pub var is_over_niche = false

pub live drag = dragging.drag<RingId>(
  on.lift: lift(value),
  on.follow: follow(),
  on.drop: put_down(),
  on.cancel: @carried_id = none,
)

// Back or Forward can change the pile under the pointer, so an id from before may be out of range.
fn in_pile(id: RingId?) -> RingId? {
  if (try id) < game.bench.rings.size { id } else { none }
}

pub live carried: Ring? = in_pile(@carried_id).map(id => game.bench.rings[id])

// The ring as it would go on the urn, if it fits.
pub live offered: Ring? = offer()

fn offer() -> Ring? {
  game.bench.fitted(try in_pile(if @carried_id is none { @pointed_at } else { @carried_id }))
}

pub fn point_at(id: RingId?) { @pointed_at = id }

pub fn press(id: RingId, event: PointerEvent) { @drag.begin(id, event.handle) }

fn lift(id: RingId) {
  @carried_id = id

  // Otherwise, letting go over the same ring would count as a click on it.
  @drag.capture_in(document.element("div.workshop"))
  follow()
}

fn follow() {
  tip = page.Rect { x: @drag.pointer.x, y: @drag.pointer.y, width: 1.0, height: 1.0 }
  @is_over_niche = page.rect(".niche") is some(niche) and niche.overlaps(tip)
}

fn put_down() {
  id = in_pile(@carried_id.take()) else return
  if not @is_over_niche { game.take_off(id) } else if not game.bench.stack.has(id) { game.add(id) }
}

pub fn let_go() {
  @drag.stop()
  @carried_id = none
  @pointed_at = none
}

task let_go_of_the_old_pile {
  restart on game.chosen

  let_go()
}
