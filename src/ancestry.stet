// Says how many predecessors a pattern has, without stepping any.
//
// A predecessor can be read off a lamp at a time, where each lamp of the pattern allows only some
// ways to go on from the last two lamps read. So each is a path through the four pairs of lamps
// that ends with the pair it began with. Tables give the paths through each half of a pattern, by
// the pairs at both ends, and the halves are then matched up.
import masks
import parallel
import ./ring { Pattern, Ring, max_lamps }
import ./vector { Mask, Vector, lanes }

// How many paths there are through half a pattern, by the pair in the middle of the ring, and then
// by the pair where the ring closes.
type Paths = [u16; 16]

pub type Ancestry { ring: Ring, upper: Half, lower: Half }

data Half {
  paths: List<Paths>,   // by the half's lamps
  sketches: List<u32>,  // Bit k says that count k is at least 1, and bit 16 + k at least 2.
}

// The lanes that have some predecessor, and those that have more than one.
pub data Marks { reached: Mask, junctions: Mask }

type Side = upper | lower

pub fn Ancestry.new(ring: Ring) -> Ancestry {
  (upper, lower) = parallel.both_complete(
    () => Half.new(ring.rule, ring.lamps - ring.lamps / 2, :upper),
    () => Half.new(ring.rule, ring.lamps / 2, :lower),
  )

  Ancestry { ring, upper, lower }
}

pub inline fn Ancestry.count(self, pattern: Pattern) -> Int {
  (above, below) = @halves(@ring.rotate(pattern, @ring.lamps - 1))
  upper = @upper.paths[above]
  lower = @lower.paths[below]
  var count = 0
  for k in 0..16 { count += Int(u32(upper[k]) * u32(lower[k])) }
  count
}

// Marks a vector of consecutive odd patterns that differ only in their lower halves.
pub inline fn Ancestry.marks_from(self, first: Pattern) -> Marks {
  // With the last lamp moved to the front, they're neighbors in the table.
  (above, below) = @halves(@ring.rotate(first, @ring.lamps - 1))
  matched([@upper.sketches[above]; lanes], vector.load(@lower.sketches, below))
}

pub inline fn Ancestry.marks(self, patterns: Vector) -> Marks {
  var upper: Vector = [0; lanes], lower: Vector = [0; lanes]
  for k in 0..lanes { upper[k] = @upper.sketches[@halves(patterns[k]).0] }
  for k in 0..lanes { lower[k] = @lower.sketches[@halves(patterns[k]).1] }
  matched(upper, lower)
}

inline fn Ancestry.halves(self, pattern: Pattern) -> (u32, u32) {
  (pattern >> (@ring.lamps / 2), pattern & ((u32(1) << (@ring.lamps / 2)) - 1))
}

inline fn matched(upper: Vector, lower: Vector) -> Marks {
  var both: Vector = [0; lanes], more: Vector = [0; lanes]
  for k in 0..lanes {
    both[k] = upper[k] & lower[k]
    more[k] = (both[k] & (both[k] -% 1)) | (upper[k] & lower[k].rotate_left(16))
  }

  Marks {
    reached: vector.lanes_where(k => both[k] != 0),
    junctions: vector.lanes_where(k => more[k] != 0),
  }
}

// Grows the half a lamp at a time, from where the ring closes toward its middle.
simd fn Half.new(rule: u8, lamps: Int, side: Side) -> Half {
  require 0 <= lamps <= max_lamps / 2

  var paths = List.filled(1 << lamps, [u16(0); 16])
  for pair in 0..4 { paths[0][5 * pair] = 1 }
  for length in 0..lamps {
    for half in reverse 0..1 << length {
      shorter = copy paths[half]
      if side is :upper {
        for lamp in 0..2 {
          paths[2 * half + lamp] = extended(shorter, rule, lamp, :upper)
        }
      } else {
        for lamp in 0..2 {
          paths[(lamp << length) + half] = extended(shorter, rule, lamp, :lower)
        }
      }
    }
  }

  sketches = paths.map(counts => {
    u32(masks.bitmask_x16(k => counts[k] >= 1))
      | (u32(masks.bitmask_x16(k => counts[k] >= 2)) << 16)
  })

  Half { paths, sketches }
}

// Three lamps in a row lead from their left pair to their right one, if the rule turns them into
// this lamp.
inline fn extended(paths: Paths, rule: u8, lamp: Int, side: Side) -> Paths {
  var longer = [u16(0); 16]
  for three in 0..8 {
    (from, to) = if side is :upper { (three / 2, three % 4) } else { (three % 4, three / 2) }
    if Int(rule >> three) & 1 == lamp {
      for k in 0..4 { longer[4 * to + k] += paths[4 * from + k] }
    }
  }

  longer
}

// Visits each pattern that steps to this one.
pub fn each_predecessor(ring: Ring, pattern: Pattern, visit: fn(Pattern)) {
  for first_pair in 0..4 {
    // The pairs from which a path can still close, by how many lamps it has left to read.
    var viable = [u8(0); max_lamps + 1]
    viable[0] = u8(1) << first_pair
    for lamp in 0..ring.lamps {
      for three in 0..8 {
        leads_on = (fitting(ring, pattern, lamp) >> three) & (viable[lamp] >> (three % 4)) & 1
        viable[lamp + 1] |= leads_on << (three / 2)
      }
    }

    var pending: List<(Int, Int)> = [(first_pair, ring.lamps)]
    while pending.pop() is some((read, left)) {
      if (viable[left] >> (read % 4)) & 1 == 0 { continue }
      if left == 0 {
        visit(u32((read >> 1) & Int(ring.all_lit())))
        continue
      }

      for longer in 2 * read..=2 * read + 1 {
        if (fitting(ring, pattern, left - 1) >> (longer % 8)) & 1 == 1 {
          pending.push((longer, left - 1))
        }
      }
    }
  }
}

// Returns a bit for each three lamps in a row that the rule turns into this lamp of the pattern.
inline fn fitting(ring: Ring, pattern: Pattern, lamp: Int) -> u8 {
  if (pattern >> lamp) & 1 == 1 { ring.rule } else { ~ring.rule }
}
