// A piece is some rings that are joined at equal rims. Like an urn, it's listed from the bottom up.
import ./pouring
import ./ring { Ring }

pub fn turned_over(rings: [Ring]) -> List<Ring> {
  claim result.size == rings.size
  claim every at, ring in result { ring == rings[rings.size - 1 - at].flipped() }

  rings.reversed().map(ring => ring.flipped())
}

// The cups from the bottom to the first line, from each line to the next, and from there to the
// top.
pub fn figures(rings: [Ring]) -> List<Int> {
  spec lines = pouring.lines(rings)
  claim result.size == lines.size + 1 and result.sum() == rings.sum(ring => ring.cups)
  claim every at, line in lines { result[..at + 1].sum() == line }

  var found = List<Int>(), under = 0
  for line in pouring.lines(rings) {
    found.push(line - under)
    under = line
  }

  found.push(pouring.capacity(rings) - under)
  found
}
