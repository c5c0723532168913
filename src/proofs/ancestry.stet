// Why the sketches miss no predecessor. None of this runs.
part of ancestry

// What a table holds for a word of this many lamps.
spec fn sketch_of(word: Int, rule: u8, length: Int, half: Half) -> Sketch {
  if length <= 0 or length > max_lamps { return empty_paths }
  front = 1 << (length - 1)
  if word >= front {
    extended(sketch_of(word - front, rule, length - 1, half), rule, half)
  } else {
    extended(sketch_of(word, rule, length - 1, half), ~rule, half)
  }
}

spec fn are_sketches(table: [Sketch], rule: u8, length: Int, half: Half) -> Bool {
  0 <= length <= max_lamps / 2
    and table.size == (1 << length) + lanes
    and every word in 0..1 << length { table[word] == sketch_of(word, rule, length, half) }
}

type Pair = Int where 0 <= it < 4

// A lamp and its right neighbor. The lamp that's one past the highest is lamp 0 again.
spec fn pair_at(ring: Ring, start: Pattern, lamp: Int) -> Pair {
  2 * Int(is_lit(start, symmetry.wrap(ring, lamp)))
    + Int(is_lit(start, symmetry.wrap(ring, lamp - 1)))
}

// The two tables have the front pair and the back pair the other way around.
spec fn has_path(sketch: Sketch, half: Half, front: Pair, back: Pair) -> Bool {
  has_bit32(sketch, if half == :upper { 4 * back + front } else { 4 * front + back })
}

spec fn lamps_of(pattern: Pattern, low: Int, length: Int) -> Pattern {
  if 0 <= low <= 16 and 0 <= length <= 16 { (pattern >> low) & ((u32(1) << length) - 1) } else { 0 }
}

// If the two halves of a pattern have no path in common, nothing steps to it.
proof fn paths_close(ancestry: Ancestry, pattern: Pattern) {
  spec ring = ancestry.ring
  spec halves = ancestry.halves(pattern)
  claim pattern > ring.all_lit()
    or (halves.0 < 1 << (ring.lamps - ring.lamps / 2) and halves.1 < 1 << (ring.lamps / 2))
  claim if pattern > ring.all_lit() or ancestry.upper[halves.0] & ancestry.lower[halves.1] == 0 {
    has_no_predecessor(ring, pattern)
  }

  middle = ring.lamps / 2
  if pattern <= ring.all_lit() {
    prove halves.0 == lamps_of(pattern, middle, ring.lamps - middle)
      and halves.1 == lamps_of(pattern, 0, middle) by bits
    prove halves.0 < 1 << (ring.lamps - middle) and halves.1 < 1 << middle by bits
    (upper, lower) = (ancestry.upper[halves.0], ancestry.lower[halves.1])
    prove every start: Pattern {
      if start <= ring.all_lit() and ring.step(start) == pattern { upper & lower != 0 }
    } by {
      start_leaves_path(ring, start, :upper, middle, ring.lamps - middle)
      start_leaves_path(ring, start, :lower, 0, middle)
      prove pair_at(ring, start, ring.lamps) == pair_at(ring, start, 0)
    }
  }
}

// A start's own pairs are a path through any run of the lamps that it steps to.
proof fn start_leaves_path(ring: Ring, start: Pattern, half: Half, low: Int, length: Int) {
  require start <= ring.all_lit(), 0 <= low <= 16, 0 <= length <= 16, low + length <= ring.lamps

  spec next = ring.step(start)
  claim has_path(
    sketch_of(lamps_of(next, low, length), ring.rule, length, half),
    half,
    pair_at(ring, start, low + length),
    pair_at(ring, start, low),
  )

  decreases length

  if length > 0 {
    start_leaves_path(ring, start, half, low, length - 1)
    lamp = low + length - 1
    front_lamp(next, low, length)
    shorter = sketch_of(lamps_of(next, low, length - 1), ring.rule, length - 1, half)
    (front, inner) = (pair_at(ring, start, lamp + 1), pair_at(ring, start, lamp))
    path_goes_on(
      shorter,
      ring.rule,
      is_lit(next, lamp),
      half,
      front,
      inner,
      pair_at(ring, start, low),
    )
  }
}

proof fn front_lamp(pattern: Pattern, low: Int, length: Int) {
  require 0 <= low <= 16, 1 <= length <= 16
  claim lamps_of(pattern, low, length - 1) < 1 << (length - 1) by bits
  claim lamps_of(pattern, low, length)
    == lamps_of(pattern, low, length - 1)
      + if is_lit(pattern, low + length - 1) { 1 << (length - 1) } else { 0 } by bits
}

proof fn path_goes_on(
  sketch: Sketch,
  rule: u8,
  lit: Bool,
  half: Half,
  front: Pair,
  inner: Pair,
  back: Pair,
) {
  require has_path(sketch, half, inner, back), front % 2 == inner / 2
  require lit == is_lit(u32(rule), 2 * front + inner % 2)

  spec fits = if lit { rule } else { ~rule }
  claim has_path(extended(sketch, fits, half), half, front, back) by bits
}

// With their last lamps moved to the front, a family's patterns differ only in their lower halves.
proof fn family_is_in_a_row(ancestry: Ancestry, head: Pattern, tail: Int, at: u32) {
  spec ring = ancestry.ring

  require head <= ring.all_lit(),
    0 <= tail <= ring.lamps / 2,
    head % (1 << tail) == 0,
    2 * at + 1 < 1 << tail

  spec first = ancestry.halves(ring.rotate(head | 1, ring.lamps - 1))
  claim head + 2 * at + 1 <= ring.all_lit() by bits
  claim ancestry.halves(ring.rotate(u32(head + 2 * at + 1), ring.lamps - 1))
    == (first.0, first.1 + at) by bits
}
