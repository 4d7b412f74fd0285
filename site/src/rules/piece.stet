// A piece is some rings that are joined at equal rims. Like an urn, it's listed from the bottom up.
import ./pouring
import ./ring { Ring }

pub spec fn is_joined(rings: [Ring]) -> Bool {
  every at in 1..rings.size { rings[at - 1].shape.top == rings[at].shape.bottom }
}

pub fn turned_over(rings: [Ring]) -> List<Ring> {
  claim result.size == rings.size
  claim every at, ring in result { ring == rings[rings.size - 1 - at].flipped() }

  rings.reversed().map(ring => ring.flipped())
}

// The cups from the bottom to the first line, from each line to the next, and from there to the
// top.
pub fn figures(rings: [Ring]) -> List<Int> {
  spec lines = pouring.lines(rings)
  claim result.size == lines.size + 1 and result.sum() == rings.sum(ring => ring.cups)
  claim every at, line in lines { result[..at + 1].sum() == line }

  var found = List<Int>(), under = 0
  for line in pouring.lines(rings) {
    found.push(line - under)
    under = line
  }

  found.push(pouring.capacity(rings) - under)
  found
}

// A flip leaves a ring's joints whole if its rims are equal. To flip a lone ring is to turn it
// over.
pub spec fn differs_by_flips(other: [Ring], rings: [Ring]) -> Bool {
  other.size == rings.size and every at, ring in rings {
    other[at] == ring or other[at] == ring.flipped() and ring.shape.bottom == ring.shape.top
  }
}

// Whether `form` is these rings still joined, either way up, perhaps with some flipped in place.
pub spec fn is_form_of(form: [Ring], rings: [Ring]) -> Bool {
  differs_by_flips(form, rings) or differs_by_flips(form, turned_over(rings))
}

// The piece as it stands is first, and those that need a flip are last.
pub fn forms(rings: [Ring]) -> List<List<Ring>> {
  claim every form: List<Ring> { result.has(form) == is_form_of(form, rings) }
  claim result.size > 0 and result[0] == rings

  turned = turned_over(rings)
  unflipped: List<List<Ring>> = [rings.list(), turned]
  unflipped + with_any_flips(rings) + with_any_flips(turned)
}

fn with_any_flips(rings: [Ring]) -> List<List<Ring>> {
  claim every other: List<Ring> { result.has(other) == differs_by_flips(other, rings) }

  top = rings.last() else return [[]]
  lower = with_any_flips(rings[..rings.size - 1])
  prove every other: List<Ring> {
    if differs_by_flips(other, rings) {
      lower.has(other[..rings.size - 1])
        and other == other[..rings.size - 1] + [other[rings.size - 1]]
    }
  }

  as_it_stands = lower.map(under => under + [top])
  if top.shape.bottom != top.shape.top or top.flipped() == top { return as_it_stands }
  as_it_stands + lower.map(under => under + [top.flipped()])
}
