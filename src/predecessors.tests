import ./plain

type SmallRing = Int where 1 <= it <= 8

test "it finds the predecessors that stepping every pattern does" (rule: u8, lamps: SmallRing) {
  ring = Ring { rule, lamps }
  for pattern, expected in plain.predecessors(rule, lamps) {
    var found = List<Int>()
    each_of(ring, u32(pattern), predecessor => found.push(predecessor))
    expect found.sorted() == expected and count(ring, u32(pattern)) == expected.size
  }
}

test "patterns that share a head are counted as any others are" (rule: u8, word: u32) {
  ring = Ring { rule, lamps: 27 }
  counter = Counter.new(ring, 7)
  head = word >> 12 << 7
  for k, found in counter.counts(counter.head(head), lanes) {
    expect found == count(ring, head + u32(2 * (lanes + k) + 1))
  }
}

test "one pattern can have every pattern of the widest ring for a predecessor" {
  ring = Ring { rule: 0, lamps: 32 }
  expect count(ring, 0) == 1 << 32 and count(ring, 0x8000_0000) == 0
}
