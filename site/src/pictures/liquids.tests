import codec

fn channels(liquid: Liquid) -> List<u8> {
  codec.from_hex("{liquid.color}"[1..]) else panic("{liquid.color} isn't written as #rrggbb")
}

// Colors that differ by a digit would satisfy the proof, and still look the same.
test "any two liquids differ by at least a quarter in their red, green or blue" {
  for at, one in Liquid.all {
    for other in Liquid.all[..at] {
      expect [0, 1, 2].any(i => (Int(channels(one)[i]) - Int(channels(other)[i])).abs() >= 64)
    }
  }
}
