// Marks which patterns have a predecessor, and which have several, by two lookups each.
//
// A predecessor is a closed path, as in src/predecessors.stet. Tables sketch the paths through each
// half of a pattern, and a path through one half closes if the other has one between the same
// pairs.
part proofs/ancestry

import ./predecessors
import ./ring { Pattern, Ring, has_no_predecessor, is_lit, max_lamps }
import ./symmetry
import ./vector { Mask, lanes }

// Bit 4 * middle + end says that there's a path between those pairs, in the middle of the ring and
// where it closes. The bit that's 16 higher says that there's more than one.
type Sketch = u32

// Each table has a vector to spare.
pub type Ancestry { pub readonly ring: Ring, upper: List<Sketch>, lower: List<Sketch> }
  claim are_sketches(@upper, @ring.rule, @ring.lamps - @ring.lamps / 2, 1, 0x1111_1111)
  claim are_sketches(@lower, @ring.rule, @ring.lamps / 2, 4, 0x000f_000f)

// The lanes that have some predecessor, and those that have more than one.
pub data Marks { reached: Mask, junctions: Mask }

// The halves of the odd patterns that share a head, which is at least half of the ring.
pub type Family { upper: Sketch, lowers: [Sketch], is_permutive: Bool }

pub fn Ancestry.new(ring: Ring) -> Ancestry {
  claim result.ring == ring

  Ancestry {
    ring,
    upper: sketches(ring.rule, ring.lamps - ring.lamps / 2, 1, 0x1111_1111),
    lower: sketches(ring.rule, ring.lamps / 2, 4, 0x000f_000f),
  }
}

pub fn Ancestry.is_unreachable(self, pattern: Pattern) -> Bool {
  claim if result { has_no_predecessor(@ring, pattern) }

  (above, below) = @halves(pattern)
  proof paths_close(self, pattern)
  @upper[above] & @lower[below] == 0
}

pub inline fn Ancestry.is_junction(self, pattern: Pattern) -> Bool {
  (above, below) = @halves(pattern)
  extra_paths(@upper[above], @lower[below]) != 0
}

pub inline fn Ancestry.family(self, head: Pattern) -> Family {
  // With their last lamps moved to the front, the patterns are neighbors in the table.
  (above, below) = @halves(@ring.rotate(head | 1, @ring.lamps - 1))
  Family {
    upper: @upper[above],
    lowers: @lower[below..],
    is_permutive: predecessors.is_permutive(@ring.rule),
  }
}

// Returns true if the head alone shows that no pattern in the family has a predecessor.
pub inline fn Family.is_unreachable(self) -> Bool { @upper == 0 }

// Returns true if it shows that each has exactly one, in the way that `is_decisive` explains.
pub inline fn Family.is_one_to_one(self) -> Bool {
  @is_permutive and @upper is 0x000f | 0x00f0 | 0x0f00 | 0xf000 | 0x1111 | 0x2222 | 0x4444 | 0x8888
}

// Marks a vector of the family, from the pattern at this place in it.
pub inline fn Family.marks(self, place: Size) -> Marks {
  claim place + lanes <= @lowers.size
  claim every k in 0..lanes {
    has_bit32(result.reached, k) == (@upper & @lowers[place + k] != 0)
  }

  lowers = vector.load(@lowers, place)
  Marks {
    reached: vector.lanes_where(k => @upper & lowers[k] != 0),
    junctions: vector.lanes_where(k => extra_paths(@upper, lowers[k]) != 0),
  }
}

// A pattern of a family that's marked as unreachable, by its head or in its lane, has no
// predecessor.
pub proof fn marks_are_sound(ancestry: Ancestry, head: Pattern, tail: Int, place: Size, lane: Int) {
  spec ring = ancestry.ring

  require head <= ring.all_lit(), 0 <= tail <= ring.lamps / 2, head % (1 << tail) == 0
  require 0 <= lane < lanes, 2 * (place + lane) + 1 < 1 << tail

  spec pattern = u32(head + 2 * (place + lane) + 1)
  claim if ancestry.family(head).is_unreachable() { has_no_predecessor(ring, pattern) }
  claim if ancestry.family(head).marks(place) returns marks {
    has_bit32(marks.reached, lane) or has_no_predecessor(ring, pattern)
  }

  moved = ring.rotate(pattern, ring.lamps - 1)
  family_is_in_a_row(ancestry, head, tail, u32(place + lane))
  paths_close(ancestry, moved)

  symmetry.rotation_keeps_predecessors(ring, pattern, ring.lamps - 1)
}

inline fn Ancestry.halves(self, pattern: Pattern) -> (u32, u32) {
  (pattern >> (@ring.lamps / 2), pattern & ((u32(1) << (@ring.lamps / 2)) - 1))
}

// This is 0 unless more than one path closes.
inline fn extra_paths(upper: Sketch, lower: Sketch) -> u32 {
  both = upper & lower
  (both & (both -% 1)) | (upper & lower.rotate_left(16))
}

// Grows the half a lamp at a time, at its front. The bits for a front pair are those of
// `first_pair`, shifted by `stride` for each pair before it.
simd fn sketches(rule: u8, lamps: Int, stride: Int, first_pair: u32) -> List<Sketch> {
  require 0 <= lamps <= max_lamps / 2, 1 <= stride <= 4
  claim are_sketches(result, rule, lamps, stride, first_pair)

  var table = List.filled((1 << lamps) + lanes, Sketch(0))
  table[0] = 0x8421
  for length in 0..lamps {
    invariant every word in 0..1 << length {
      table[word] == sketch_of(word, rule, length, stride, first_pair)
    }

    size = 1 << length
    for at in 0..size {
      table[size + at] = extended(table[at], rule, stride, first_pair)
    }

    for at in 0..size { table[at] = extended(table[at], ~rule, stride, first_pair) }
  }

  table
}

// `fits` has a bit for each three lamps in a row that the rule turns into the new lamp.
inline fn extended(sketch: Sketch, fits: u8, stride: Int, first_pair: u32) -> Sketch {
  require 1 <= stride <= 4

  var longer: Sketch = 0
  for pair in 0..4 {
    onward = sketch >> (stride * (2 * pair % 4))
    by_dark = onward & if (fits >> (2 * pair)) & 1 == 1 { first_pair } else { 0 }
    by_lit = (onward >> stride) & if (fits >> (2 * pair)) & 2 == 2 { first_pair } else { 0 }
    longer |= (by_dark | by_lit | ((by_dark & by_lit) <<% 16)) <<% (stride * pair)
  }

  longer
}
