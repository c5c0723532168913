// The quickest way to step, for where only the necklace matters. Each step also rotates the pattern
// one place to the left, which saves shifts. And there's a copy of the loop for each rule, in which
// the rule itself takes one instruction.
import masks { Lane32 }
import ./batch { Batch }
import ./ring { Pattern, Ring, max_lamps, next_lamps }
import ./vector { Mask, Vector, lanes }

// The runs of dark lamps that `avoid_run` can look for.
pub type Run = Int where 3 <= it <= 12

// Takes each pattern this many steps on, give or take a rotation.
pub simd fn advance(ring: Ring, edit patterns: Batch, steps: Size) {
  for at in 0..patterns.size by lanes {
    var now = patterns.vector(at)
    if ring.lamps == 1 {
      now = vector.stepped(ring, now, steps)
    } else {
      each_step(ring, edit now, steps, (_, _) => {})
    }

    patterns.set(at, now)
  }
}

// Steps the patterns likewise, and returns the lanes in which it saw no such run of dark lamps. It
// may miss one that spans the ends of the word.
pub inline fn avoid_run(ring: Ring, edit patterns: Vector, steps: Size, run: Run) -> Mask {
  first_shift = min(run - 3, 3)
  second_shift = run - 3 - first_shift
  var seen: Vector = [0; lanes]
  each_step(ring, edit patterns, steps, (k, any_of_three) => {
    three = ~any_of_three
    up_to_six = three & (three <<% first_shift)
    seen[k] |= up_to_six & (up_to_six <<% second_shift)
  })

  vector.lanes_where(k => seen[k] & ring.all_lit() == 0)
}

// After each step, `watch` is told for each lane where one of three lamps in a row is lit.
inline fn each_step(ring: Ring, edit patterns: Vector, steps: Size, watch: fn(Lane32, u32)) {
  require ring.lamps >= 2

  // Until the end, the bits above the ring mean nothing.
  var once: Vector = [0; lanes], twice: Vector = [0; lanes]
  for k in 0..lanes {
    (once[k], twice[k]) = (rotated(ring, patterns[k], 1), rotated(ring, patterns[k], 2))
  }

  with_constant(ring.rule, rule => {
    for _ in 0..steps {
      for k in 0..lanes {
        patterns[k] = next_lamps(rule, patterns[k], once[k], twice[k])
        (once[k], twice[k]) = (rotated(ring, patterns[k], 1), rotated(ring, patterns[k], 2))
        watch(k, patterns[k] | once[k] | twice[k])
      }
    }
  })

  for k in 0..lanes { patterns[k] &= ring.all_lit() }
}

// Takes one step, for a loop that isn't worth a copy for each rule.
pub inline fn stepped(ring: Ring, patterns: Vector) -> Vector {
  var next: Vector = [0; lanes]
  for k in 0..lanes {
    pattern = patterns[k]
    next[k] = next_lamps(ring.rule, pattern, rotated(ring, pattern, 1), rotated(ring, pattern, 2))
      & ring.all_lit()
  }

  next
}

// Rotates by up to a whole turn. Bits above the ring are ignored, and mean nothing in the result.
pub inline fn rotated(ring: Ring, pattern: u32, places: Int) -> u32 {
  require 1 <= places < max_lamps

  (pattern <<% places) | ((pattern <<% (max_lamps - ring.lamps)) >> (max_lamps - places))
}

// Calls `use` with the byte. It branches on each bit, so every copy of `use` gets a constant.
inline fn with_constant(byte: u8, use: fn(u8)) {
  with_four_bits(byte, 0x01, low => with_four_bits(byte, 0x10, high => use(low | high)))
}

inline fn with_four_bits(byte: u8, lowest: u8, use: fn(u8)) {
  with_two_bits(byte, lowest, low => with_two_bits(byte, 4 * lowest, high => use(low | high)))
}

inline fn with_two_bits(byte: u8, lowest: u8, use: fn(u8)) {
  with_bit(byte, lowest, low => with_bit(byte, 2 * lowest, high => use(low | high)))
}

inline fn with_bit(byte: u8, bit: u8, use: fn(u8)) {
  if byte & bit == 0 { use(0) } else { use(bit) }
}
