// Marks which patterns have a predecessor, and which have several, by two lookups each.
//
// A predecessor is a closed path, as in src/predecessors.stet. Tables sketch the paths through each
// half of a pattern, and a path through one half closes if the other has one between the same
// pairs.
part proofs/ancestry

import ./predecessors { empty_paths }
import ./ring { Pattern, Ring, has_no_predecessor, is_lit, max_lamps }
import ./symmetry
import ./vector { Mask, lanes }

// Bit 4 * middle + end says that there's a path between those pairs, in the middle of the ring and
// where it closes. The bit that's 16 higher says that there's more than one.
type Sketch = u32

// A sketch's four paths that have the first pair in the middle, and the four that have it at the
// end.
const first_in_middle: Sketch = 0x000f
const first_at_end: Sketch = 0x1111

// A half's table is grown at its front, which is the end for the upper half and the middle for the
// lower. `first_pair` has the bits whose front is the first pair, for one path and for more. Those
// of each later pair are `stride` higher.
table Half | stride: Int | first_pair: Sketch {
  upper    | 1           | with_several(first_at_end)
  lower    | 4           | with_several(first_in_middle)
}

// Each table has a vector to spare.
pub type Ancestry { pub readonly ring: Ring, upper: List<Sketch>, lower: List<Sketch> }
  claim are_sketches(@upper, @ring.rule, @ring.lamps - @ring.lamps / 2, :upper)
  claim are_sketches(@lower, @ring.rule, @ring.lamps / 2, :lower)

// The lanes that have some predecessor, and those that have more than one.
pub data Marks { reached: Mask, junctions: Mask }

// The halves of the odd patterns that share a head, which is at least half of the ring.
pub type Family { upper: Sketch, lowers: [Sketch], is_permutive: Bool }

pub fn Ancestry.new(ring: Ring) -> Ancestry {
  claim result.ring == ring

  Ancestry {
    ring,
    upper: sketches(ring.rule, ring.lamps - ring.lamps / 2, :upper),
    lower: sketches(ring.rule, ring.lamps / 2, :lower),
  }
}

pub fn Ancestry.is_unreachable(self, pattern: Pattern) -> Bool {
  claim if result { has_no_predecessor(@ring, pattern) }

  (above, below) = @halves(pattern)
  proof paths_close(self, pattern)
  @upper[above] & @lower[below] == 0
}

pub inline fn Ancestry.is_junction(self, pattern: Pattern) -> Bool {
  (above, below) = @halves(pattern)
  extra_paths(@upper[above], @lower[below]) != 0
}

pub inline fn Ancestry.family(self, head: Pattern) -> Family {
  // With their last lamps moved to the front, the patterns are neighbors in the table.
  (above, below) = @halves(@ring.rotate(head | 1, @ring.lamps - 1))
  Family {
    upper: @upper[above],
    lowers: @lower[below..],
    is_permutive: predecessors.is_permutive(@ring.rule),
  }
}

// Returns true if the head alone shows that no pattern in the family has a predecessor.
pub inline fn Family.is_unreachable(self) -> Bool { @upper == 0 }

// Returns true if it shows that each has exactly one. It does if the head's four paths meet in one
// pair, on either side, as `is_decisive` explains.
pub inline fn Family.is_one_to_one(self) -> Bool {
  @is_permutive and any pair in 0..4 {
    @upper == first_in_middle << (4 * pair) or @upper == first_at_end << pair
  }
}

// Marks a vector of the family, from the pattern at this place in it.
pub inline fn Family.marks(self, place: Size) -> Marks {
  claim place + lanes <= @lowers.size
  claim every k in 0..lanes {
    has_bit32(result.reached, k) == (@upper & @lowers[place + k] != 0)
  }

  lowers = vector.load(@lowers, place)
  Marks {
    reached: vector.lanes_where(k => @upper & lowers[k] != 0),
    junctions: vector.lanes_where(k => extra_paths(@upper, lowers[k]) != 0),
  }
}

// A pattern of a family that's marked as unreachable, by its head or in its lane, has no
// predecessor.
pub proof fn marks_are_sound(ancestry: Ancestry, head: Pattern, tail: Int, place: Size, lane: Int) {
  spec ring = ancestry.ring

  require head <= ring.all_lit(), 0 <= tail <= ring.lamps / 2, head % (1 << tail) == 0
  require 0 <= lane < lanes, 2 * (place + lane) + 1 < 1 << tail

  spec pattern = u32(head + 2 * (place + lane) + 1)
  claim if ancestry.family(head).is_unreachable() { has_no_predecessor(ring, pattern) }
  claim if ancestry.family(head).marks(place) returns marks {
    has_bit32(marks.reached, lane) or has_no_predecessor(ring, pattern)
  }

  moved = ring.rotate(pattern, ring.lamps - 1)
  family_is_in_a_row(ancestry, head, tail, u32(place + lane))
  paths_close(ancestry, moved)

  symmetry.rotation_keeps_predecessors(ring, pattern, ring.lamps - 1)
}

inline fn Ancestry.halves(self, pattern: Pattern) -> (u32, u32) {
  (pattern >> (@ring.lamps / 2), pattern & ((u32(1) << (@ring.lamps / 2)) - 1))
}

// Adds the bits that say that there's more than one of these paths.
fn with_several(paths: Sketch) -> Sketch { paths | (paths <<% 16) }

// This is 0 unless more than one path closes.
inline fn extra_paths(upper: Sketch, lower: Sketch) -> u32 {
  both = upper & lower
  (both & (both -% 1)) | (upper & lower.rotate_left(16))
}

// Grows the half a lamp at a time, at its front.
simd fn sketches(rule: u8, lamps: Int, half: Half) -> List<Sketch> {
  require 0 <= lamps <= max_lamps / 2
  claim are_sketches(result, rule, lamps, half)

  var table = List.filled((1 << lamps) + lanes, Sketch(0))
  table[0] = empty_paths
  for length in 0..lamps {
    invariant every word in 0..1 << length { table[word] == sketch_of(word, rule, length, half) }

    size = 1 << length
    for at in 0..size { table[size + at] = extended(table[at], rule, half) }
    for at in 0..size { table[at] = extended(table[at], ~rule, half) }
  }

  table
}

// `fits` has a bit for each three lamps in a row that the rule turns into the new lamp.
inline fn extended(sketch: Sketch, fits: u8, half: Half) -> Sketch {
  (stride, first_pair) = (half.stride, half.first_pair)
  var longer: Sketch = 0
  for pair in 0..4 {
    onward = sketch >> (stride * (2 * pair % 4))
    by_dark = onward & if (fits >> (2 * pair)) & 1 == 1 { first_pair } else { 0 }
    by_lit = (onward >> stride) & if (fits >> (2 * pair)) & 2 == 2 { first_pair } else { 0 }
    longer |= (by_dark | by_lit | ((by_dark & by_lit) <<% 16)) <<% (stride * pair)
  }

  longer
}
