import ../rules/bench { Bench }
import ../rules/choice { Choice }

test "tags that would cover each other go on opposite sides, each level with its line" {
  urn: List<Ring> = [
    Ring(6, 6, cups: 12, line: 11),
    Ring(6, 6, cups: 12, line: 1),
    Ring(6, 6, cups: 12, line: 6),
  ]
  tags = laid_out(urn, Scale { zoom: 1.0, enlarged: 1.0 })
  expect tags.map(tag => tag.side) == [:right, :left, :right]
  expect tags.all(tag => tag.up == -tag.line.y)
}

// The smallest stage has 0.23 pixels to a unit.
type Percent = Int where 23 <= it <= 110

test "in any urn, at any size, the tags are in order, clear of each other and near their lines" (
  chosen: Choice,
  picks: [u8; 40],
  scale: Percent,
) {
  var bench = Bench(chosen.puzzle().pile)
  for pick in picks {
    id = Int(pick) / 2 % bench.rings.size
    if pick % 2 == 1 and bench.is_on_shelf(id) { _ = bench.flip(id) }
    _ = bench.add(id)
  }

  urn = bench.urn()
  enlarged = enlargement(F64(scale) / 100.0)
  expect 23.0 * enlarged * F64(scale) / 100.0 >= 11.0
  (wide, high) = (48.0 * enlarged, 32.0 * enlarged)

  // The top ring may be a preview, which the stage doesn't draw back for.
  for stacked in [urn.size, urn.size - 1] {
    zoom = min(465.0 / max(profile.height(urn[..stacked]), 1.0), 1.2)
    tags = laid_out(urn, Scale { zoom, enlarged })
    expect tags.map(tag => tag.level) == pouring.lines(urn)
    for at, tag in tags {
      expect wide / 2.0 < tag.across < 260.0 - wide / 2.0
      expect high / 2.0 - 65.0 < tag.up < 600.0 - high / 2.0
      expect (tag.up + tag.line.y * zoom).abs() < 2.0 * high
      for lower in tags[..at] {
        expect tag.up - lower.up > if lower.side == tag.side { high } else { 0.0 }
      }
    }
  }
}
