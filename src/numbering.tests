// The words come from a small range, so that many of them are repeated.
test "a word's number is where it first came" (layers: List<List<u8>>, grows: Bool) {
  var numbering = Numbering.new()
  for bytes in layers {
    var seen = List<u64>()
    numbering.restart(if grows { 0 } else { bytes.size })
    for byte in bytes {
      word = u64(byte) << 56
      seen.push_unique(word)
      if grows { numbering.make_room(1) }
      expect seen.find(word) == Int(numbering.number(word)) - 1
    }

    expect numbering.words[1..] == seen
  }
}

test "a search wraps around from the last slot to the first" {
  var numbering = Numbering.new()
  numbering.restart(3)
  colliding = List.filled_by(200, i => u64(i)).filter(word => hash(word) >> 61 == 7)
  for _ in 0..2 {
    for i in 0..3 { expect numbering.number(colliding[i]) == i + 1 }
  }

  expect numbering.slots == [2, 3, 0, 0, 0, 0, 0, 1]
}

test "numbers never wrap around" {
  var numbering = Numbering.new()
  numbering.restart(1)
  expect numbering.number(7) == 1
  expect numbering.make_room(0x7fff_ffff) fails TooMany {}
}
