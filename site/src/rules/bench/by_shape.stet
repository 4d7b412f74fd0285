// A save and the solver know a ring only by its shape, cups and line, so any of its twins will do.
part of bench

pub spec fn Bench.has_on_shelf(self, wanted: Ring) -> Bool {
  any id, ring in @rings {
    @is_on_shelf(id) and (ring == wanted or ring.flipped() == wanted)
  }
}

// Adds a ring from the shelf that's just like this one, and this way up. Returns false if there's
// none, or it doesn't fit.
pub fn Bench.add_like(edit self, wanted: Ring) -> Bool {
  spec mouth = old @mouth()
  claim result
    == (old @has_on_shelf(wanted) and (mouth is none or mouth == some(wanted.shape.bottom)))
  claim @pile == old @pile and @piece() == old @piece()
  claim if result { @urn() == old @urn() + [wanted] } else { identical(self, old self) }

  id = @find_on_shelf(wanted) else return false
  if @mouth() is some(mouth) and mouth != wanted.shape.bottom { return false }
  @rings[id] = wanted
  @add(id)
}

// A ring that's on the shelf, and is like this one either way up.
pub fn Bench.find_on_shelf(self, wanted: Ring) -> RingId? {
  for id, ring in @rings {
    if @is_on_shelf(id) and (ring == wanted or ring.flipped() == wanted) { return id }
  }

  none
}
