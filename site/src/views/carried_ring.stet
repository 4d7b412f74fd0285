import ../hand
import ../pictures/cutaway { Cutaway }
import ../pictures/profile

// The ring that's being dragged follows the pointer. Over the niche, it turns the way that fits.
pub view CarriedRing() {
  carried = hand.carried else return
  ring = if hand.is_over_niche { hand.offered else carried } else { carried }

  <svg
    class="carried"
    viewBox="-180 -100 360 200"
    aria-hidden="true"
    style.left="{hand.drag.pointer.x}px"
    style.top="{hand.drag.pointer.y}px"
  >
    <g transform="translate(0 {profile.height([ring]) / 2.0})"><Cutaway ring={ring}/></g>
  </svg>
}
