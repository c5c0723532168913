// The quickest way to step, for where only the necklace matters. Each step also rotates the pattern
// one place to the left, which saves shifts. And there's a copy of the loop for each rule, in which
// the rule itself takes one instruction.
import masks { Lane32 }
import ./batch { Batch }
import ./ring { Pattern, Ring, max_lamps, next_lamps }
import ./symmetry { after, rotation_keeps_fate, turned, turns_add }
import ./vector { Mask, Vector, lanes }

// The runs of dark lamps that `avoid_run` can look for.
pub type Run = Int where 3 <= it <= 12

// Returns two shifts that turn runs of three into runs of this length, if the runs are overlapped
// with their shifted selves by each in turn. A shift that's longer than the run so far would leave
// a gap, so the first makes at most six, and the second at most twelve.
pub inline fn run_shifts(run: Run) -> (Int, Int) {
  first = min(run - 3, 3)
  (first, run - 3 - first)
}

// Takes each pattern this many steps on, give or take a rotation.
pub simd fn advance(ring: Ring, edit patterns: Batch, steps: Size) {
  claim patterns.size == old patterns.size
  claim every at, start in (old patterns).items() {
    if start <= ring.all_lit() { patterns.items()[at] == drifted(ring, start, steps) }
  }

  for at in 0..patterns.size by lanes {
    invariant every i, start in (old patterns).items() {
      if i >= at {
        patterns.items()[i] == start
      } else if start <= ring.all_lit() {
        patterns.items()[i] == drifted(ring, start, steps)
      }
    }

    var now = patterns.vector(at)
    if ring.lamps == 1 {
      now = vector.stepped(ring, now, steps)
    } else {
      each_step(ring, edit now, steps, (_, _) => {})
    }

    prove every k in 0..lanes {
      if at + k < patterns.size and patterns.items()[at + k] <= ring.all_lit() {
        now[k] == drifted(ring, patterns.items()[at + k], steps)
      }
    }

    patterns.set(at, now)
  }
}

// Steps the patterns likewise, and returns the lanes in which it saw no such run of dark lamps. It
// may miss one that spans the ends of the word.
pub inline fn avoid_run(ring: Ring, edit patterns: Vector, steps: Size, run: Run) -> Mask {
  claim every k in 0..lanes {
    patterns[k] == drifted(ring, (old patterns)[k] & ring.all_lit(), steps)
  }

  (first_shift, second_shift) = run_shifts(run)
  var seen: Vector = [0; lanes]
  each_step(ring, edit patterns, steps, (k, any_of_three) => {
    three = ~any_of_three
    up_to_six = three & (three <<% first_shift)
    seen[k] |= up_to_six & (up_to_six <<% second_shift)
  })

  vector.lanes_where(k => seen[k] & ring.all_lit() == 0)
}

// After each step, `watch` is told for each lane where one of three lamps in a row is lit.
inline fn each_step(ring: Ring, edit patterns: Vector, steps: Size, watch: fn(Lane32, u32)) {
  require ring.lamps >= 2
  claim every k in 0..lanes {
    patterns[k] == drifted(ring, (old patterns)[k] & ring.all_lit(), steps)
  }

  // Until the end, the bits above the ring mean nothing.
  var once: Vector = [0; lanes], twice: Vector = [0; lanes]
  for k in 0..lanes {
    (once[k], twice[k]) = (rotated(ring, patterns[k], 1), rotated(ring, patterns[k], 2))
  }

  with_constant(
    ring.rule,
    rule => take_steps(ring, rule, edit patterns, edit once, edit twice, steps, watch),
  )
  for k in 0..lanes { patterns[k] &= ring.all_lit() }
}

// This is the loop that's copied for each rule. `once` and `twice` are the words' rotations.
inline fn take_steps(
  ring: Ring,
  rule: u8,
  edit words: Vector,
  edit once: Vector,
  edit twice: Vector,
  steps: Size,
  watch: fn(Lane32, u32),
) {
  proved require ring.lamps >= 2, rule == ring.rule
  proved require every k in 0..lanes {
    once[k] == rotated(ring, words[k], 1) and twice[k] == rotated(ring, words[k], 2)
  }

  claim every k in 0..lanes {
    words[k] & ring.all_lit() == drifted(ring, (old words)[k] & ring.all_lit(), steps)
  }

  for done in 0..steps {
    invariant every k in 0..lanes {
      words[k] & ring.all_lit() == drifted(ring, (old words)[k] & ring.all_lit(), done)
    }

    for k in 0..lanes {
      invariant every j in 0..lanes {
        once[j] == rotated(ring, words[j], 1) and twice[j] == rotated(ring, words[j], 2)
      }

      invariant every j in 0..lanes {
        words[j] & ring.all_lit()
          == drifted(ring, (old words)[j] & ring.all_lit(), if j < k { done + 1 } else { done })
      }

      proof drifts_on(ring, (old words)[k] & ring.all_lit(), done, words[k])
      words[k] = next_lamps(rule, words[k], once[k], twice[k])
      (once[k], twice[k]) = (rotated(ring, words[k], 1), rotated(ring, words[k], 2))
      watch(k, words[k] | once[k] | twice[k])
    }
  }
}

// Takes one step, for a loop that isn't worth a copy for each rule.
pub inline fn stepped(ring: Ring, patterns: Vector) -> Vector {
  claim if ring.lamps >= 2 {
    every k in 0..lanes { result[k] == drifted(ring, patterns[k] & ring.all_lit(), 1) }
  }

  var next: Vector = [0; lanes]
  for k in 0..lanes {
    pattern = patterns[k]
    proof if ring.lamps >= 2 { drifts_on(ring, pattern & ring.all_lit(), 0, pattern) }
    next[k] = next_lamps(ring.rule, pattern, rotated(ring, pattern, 1), rotated(ring, pattern, 2))
      & ring.all_lit()
  }

  next
}

// Rotates by up to a whole turn. Bits above the ring are ignored, and mean nothing in the result.
pub inline fn rotated(ring: Ring, pattern: u32, places: Int) -> u32 {
  require 1 <= places < max_lamps

  (pattern <<% places) | ((pattern <<% (max_lamps - ring.lamps)) >> (max_lamps - places))
}

// Calls `use` with the byte. It branches on each bit, so every copy of `use` gets a constant.
inline fn with_constant(byte: u8, use: fn(u8)) {
  with_four_bits(byte, 0x01, low => with_four_bits(byte, 0x10, high => use(low | high)))
}

inline fn with_four_bits(byte: u8, lowest: u8, use: fn(u8)) {
  with_two_bits(byte, lowest, low => with_two_bits(byte, 4 * lowest, high => use(low | high)))
}

inline fn with_two_bits(byte: u8, lowest: u8, use: fn(u8)) {
  with_bit(byte, lowest, low => with_bit(byte, 2 * lowest, high => use(low | high)))
}

inline fn with_bit(byte: u8, bit: u8, use: fn(u8)) {
  if byte & bit == 0 { use(0) } else { use(bit) }
}

// Where a start is after some steps, rotated by a place for each.
pub spec fn drifted(ring: Ring, start: Pattern, steps: Int) -> Pattern {
  turned(ring, after(ring, start, steps), steps)
}

// Given a word's three rotations, the rule takes its pattern one step on and one place to the left.
proof fn drifts_on(ring: Ring, start: Pattern, steps: Int, word: u32) {
  require ring.lamps >= 2, start <= ring.all_lit(), steps >= 0
  require word & ring.all_lit() == drifted(ring, start, steps)
  claim next_lamps(ring.rule, word, rotated(ring, word, 1), rotated(ring, word, 2)) & ring.all_lit()
    == drifted(ring, start, steps + 1)

  prove next_lamps(ring.rule, word, rotated(ring, word, 1), rotated(ring, word, 2)) & ring.all_lit()
    == ring.rotate(ring.step(word & ring.all_lit()), 1) by bits

  rotation_keeps_fate(ring, after(ring, start, steps), steps % ring.lamps, 1)
  turns_add(ring, after(ring, start, steps + 1), steps, 1)
}
