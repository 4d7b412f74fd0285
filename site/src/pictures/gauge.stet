// Where a piece's figures are written. Heights are measured up from the piece's bottom.
import ../rules/piece
import ../rules/ring { Ring }
import ./profile

// The room that a figure needs, at its largest in views/board.css.
const line_height = 38.0

// The cups between two heights, and the height at which that's written.
pub data Figure { cups: Int, bottom: F64, top: F64, label: F64 }

pub fn Figure.middle(self) -> F64 { (@bottom + @top) / 2.0 }

// Each is beside its own stretch, unless it would cover another or be over `ceiling`.
pub fn figures(rings: [Ring], zoom: F64, ceiling: F64) -> List<Figure> {
  var notches: List<F64> = [0.0]
  for (_, line) in profile.painted_lines(rings) { notches.push(-line.y * zoom) }
  notches.push(profile.height(rings) * zoom)

  all_cups = piece.figures(rings)
  var found = List<Figure>(), lowest_free = 0.0
  for at, cups in all_cups {
    (bottom, top) = (notches[at], notches[at + 1])
    highest_free = ceiling - line_height * F64(all_cups.size - 1 - at)
    label = min(max((bottom + top) / 2.0, lowest_free), highest_free)
    found.push(Figure { cups, bottom, top, label })
    lowest_free = label + line_height
  }

  found
}
