// What happens when jugs are poured into an urn. An urn is its rings from the foot up, and every
// level here is a count of the cups under it.
import ./ring { Cups, Ring }

pub type Landing = on_line | off_line | spilled

pub fn capacity(urn: [Ring]) -> Int { urn.sum(ring => ring.cups) }

// The level of the line in the urn's ring number `at`, if it has one.
pub fn line_level(urn: [Ring], at: Size) -> Int? { capacity(urn[..at]) + (try urn[at].line) }

// The level once jug number `at` has been poured on top of those before it.
pub fn stop(jugs: [Cups], at: Size) -> Int { jugs[..=at].sum(cups => Int(cups)) }

pub spec fn has_line_at(urn: [Ring], level: Int) -> Bool {
  any at, ring in urn {
    ring.line is some(line) and urn[..at].sum(r => r.cups) + line == level
  }
}

pub fn landing(urn: [Ring], level: Int) -> Landing {
  claim (result == :on_line) == has_line_at(urn, level)
  claim (result == :spilled) == (level > urn.sum(ring => ring.cups))

  if level > capacity(urn) { return :spilled }
  for at in 0..urn.size {
    if line_level(urn, at) == some(level) { return :on_line }
  }

  :off_line
}

// The first jug that doesn't end on a line. There's none if the urn wins.
pub fn first_miss(urn: [Ring], jugs: [Cups]) -> Size? {
  claim if result is some(miss) { miss < jugs.size and not has_line_at(urn, stop(jugs, miss)) }
  claim every at in 0..(result else jugs.size) { has_line_at(urn, stop(jugs, at)) }

  for at in 0..jugs.size {
    if landing(urn, stop(jugs, at)) != :on_line { return at }
  }

  none
}

// Only the lines decide. The urn's shape, and which plain rings it uses, don't come into it.
pub fn wins(urn: [Ring], jugs: [Cups]) -> Bool {
  claim result
    == every count in 1..=jugs.size { has_line_at(urn, jugs[..count].sum(cups => Int(cups))) }

  first_miss(urn, jugs) is none
}

// The levels of the urn's lines, from the lowest up.
pub fn lines(urn: [Ring]) -> List<Int> {
  claim every level: Int { result.has(level) == has_line_at(urn, level) }

  var levels = List<Int>()
  for at in 0..urn.size {
    if line_level(urn, at) is some(level) { levels.push(level) }
  }

  levels
}
