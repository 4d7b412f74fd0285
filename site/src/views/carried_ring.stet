import ../hand
import ../pictures/cutaway { Cutaways }
import ../pictures/profile

// A taller piece is drawn smaller, so that it doesn't hide the wheel.
const tallest = 260.0

// What's being dragged follows the pointer. Over the wheel, it turns the way that fits.
pub view CarriedRing() {
  carried = hand.carried else return
  rings = if hand.carried_over == :wheel { hand.offered else carried } else { carried }
  height = profile.height(rings)

  <svg
    class="carried"
    viewBox="-180 -150 360 300"
    aria-hidden="true"
    style.left="{hand.drag.pointer.x}px"
    style.top="{hand.drag.pointer.y}px"
  >
    <g transform="scale({tallest / max(height, tallest)}) translate(0 {height / 2.0})">
      <Cutaways rings={rings}/>
    </g>
  </svg>
}
