// Patterns side by side, one in each lane of a vector. These are for use inside a `simd fn`.
import masks
import ./ring { Pattern, Ring, max_lamps }
import ./symmetry { after }

pub const lanes = 32

pub type Vector = [Pattern; lanes]

// A bit for each lane.
pub type Mask = u32

pub inline fn load(items: [u32], at: Size) -> Vector {
  claim at + lanes <= items.size and every k in 0..lanes { result[k] == items[at + k] }

  part = items[at..at + lanes]
  var vector: Vector = [0; lanes]
  for k in 0..lanes { vector[k] = part[k] }
  vector
}

// The function that this is used in should call `simd.enable_gathers()`.
pub inline fn gathered(items: [u32], places: Vector) -> Vector {
  var vector: Vector = [0; lanes]
  for k in 0..lanes { vector[k] = items[places[k]] }
  vector
}

// Returns the first `count` lanes, or all of them if there are fewer.
pub inline fn first_lanes(count: Int) -> Mask {
  require count > 0
  claim every k in 0..lanes { has_bit32(result, k) == (k < count) } by bits

  u32.max_value() >> (lanes - min(count, lanes))
}

pub inline fn lanes_where(is_wanted: fn(masks.Lane32) -> Bool) -> Mask {
  masks.bitmask_x32(is_wanted)
}

pub inline fn without(mask: Mask, lane: masks.Lane32) -> Mask {
  claim every k in 0..lanes { has_bit32(result, k) == (has_bit32(mask, k) and k != lane) } by bits

  mask & ~(u32(1) << lane)
}

// Removes the first lane from the mask, and returns it.
pub inline fn take_first(edit mask: Mask) -> masks.Lane32 {
  require mask != 0
  claim has_bit32(old mask, result) by bits
  claim every k in 0..lanes {
    has_bit32(mask, k) == (has_bit32(old mask, k) and k != result)
  } by bits

  first = mask.trailing_zeros()
  mask &= mask - 1
  first
}

pub inline fn each_lane<E>(mask: Mask, visit: fn(masks.Lane32) fails E) {
  var rest = mask
  while rest != 0 { visit(take_first(edit rest)) }
}

pub inline fn stepped(ring: Ring, patterns: Vector, steps: Size) -> Vector {
  claim every k in 0..lanes { result[k] == after(ring, patterns[k], steps) }

  var now = patterns
  for done in 0..steps {
    invariant every k in 0..lanes { now[k] == after(ring, patterns[k], done) }

    for k in 0..lanes { now[k] = ring.step(now[k]) }
  }

  now
}

// Returns the smallest rotation of each pattern, which is the name of its necklace.
pub inline fn named(ring: Ring, patterns: Vector) -> Vector {
  var smallest: Vector = [u32.max_value(); lanes]
  each_rotation(ring, patterns, (_, rotated) => {
    for k in 0..lanes { smallest[k] = min(smallest[k], rotated[k]) }
  })

  for k in 0..lanes { smallest[k] >>= max_lamps - ring.lamps }
  smallest
}

// Returns how many places each pattern has to be rotated to give the target in its lane.
pub inline fn places_between(ring: Ring, patterns: Vector, targets: Vector) -> Vector {
  spare = max_lamps - ring.lamps
  var found: Vector = [0; lanes]
  each_rotation(ring, patterns, (places, rotated) => {
    for k in 0..lanes {
      found[k] = if rotated[k] >> spare == targets[k] { places } else { found[k] }
    }
  })

  found
}

// Visits the rotations, each at the top of its word, with bits below it that mean nothing.
inline fn each_rotation(ring: Ring, patterns: Vector, visit: fn(u32, Vector)) {
  // Each pattern is written twice, from the top of a pair of words, and slides up through them.
  spare = max_lamps - ring.lamps
  var high: Vector = [0; lanes], low: Vector = [0; lanes]
  for k in 0..lanes {
    once = patterns[k] <<% spare
    high[k] = once | ((once >> 1) >> (ring.lamps - 1))
    low[k] = once <<% spare
  }

  for places in 0..ring.lamps {
    visit(u32(places), high)
    for k in 0..lanes {
      high[k] = (high[k] <<% 1) | (low[k] >> (max_lamps - 1))
      low[k] = low[k] +% low[k]
    }
  }
}
