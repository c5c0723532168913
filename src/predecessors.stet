// Counts and lists a pattern's predecessors, without stepping any.
//
// A predecessor can be read off a lamp at a time, where each lamp of the pattern allows only some
// ways to go on from the last two lamps read. So each is a path through the four pairs of lamps
// that ends with the pair it began with.
import ./ring { Lamps, Pattern, Ring, max_lamps }
import ./vector { Vector, lanes }

// How many paths there are through some lamps, by their first pair and then their last.
type Paths = [[Int; 4]; 4]

// The paths through no lamps, with a bit at 4 * one pair + the other. Each pair leads just to
// itself.
pub const empty_paths: u32 = 0b1000_0100_0010_0001

const max_head = 20
const max_tail = max_lamps - max_head

// Given the pairs at both ends, all but two of the lamps on a path are still free.
type HeadPaths = u32 where it <= 1 << (max_head - 2)
type TailPaths = u32 where it <= 1 << (max_tail - 2)

// Counts the predecessors of patterns that differ only in their tails, which are odd.
pub type Counter {
  ring: Ring,
  tail: Size,
  stride: Size,
  // for each first and last pair in turn, the paths through every odd tail
  planes: List<TailPaths>,
}

// The ways in which a head's paths can be closed: by a plane of the tails', each so many times.
pub type Head { size: Size, terms: [Term; 16] }

data Term { plane: Size = 0, paths: HeadPaths = 0 }

pub simd fn count(ring: Ring, pattern: Pattern) -> Int {
  paths = paths_through(ring, pattern, 0, ring.lamps)
  paths[0][0] + paths[1][1] + paths[2][2] + paths[3][3]
}

// Returns true if flipping a lamp's left neighbor always flips it, or flipping its right one does.
pub inline fn is_permutive(rule: u8) -> Bool {
  (rule ^ (rule >> 4)) & 0x0f == 0x0f or (rule ^ (rule >> 1)) & 0x55 == 0x55
}

// Returns true only if every pattern that has this word in it has exactly one predecessor.
//
// Under a permutive rule, the pair at one end of a path settles all of it. So if the four paths
// through the word meet in one pair, just one path closes.
pub fn is_decisive(rule: u8, word: u32, length: Lamps) -> Bool {
  if not is_permutive(rule) { return false }
  paths = paths_through(Ring { rule, lamps: length }, word, 0, length)
  for pair in 0..4 {
    if paths[pair].sum() == 4 or paths.sum(by_last => by_last[pair]) == 4 { return true }
  }

  false
}

pub simd fn Counter.new(ring: Ring, tail: Size) -> Counter {
  require tail <= max_tail, ring.lamps - tail <= max_head

  stride = (1 << tail).ceil_div(2).round_up(lanes)
  var planes = List<TailPaths>.filled(16 * stride, 0)
  for at in 0..(1 << tail) / 2 {
    paths = paths_through(ring, u32(2 * at + 1), 0, tail)
    for first in 0..4 {
      for last in 0..4 {
        planes[(4 * first + last) * stride + at] = u32(paths[first][last])
      }
    }
  }

  Counter { ring, tail, stride, planes }
}

// Most pairs have no path between them, and are left out.
pub inline fn Counter.head(self, pattern: Pattern) -> Head {
  paths = paths_through(@ring, pattern, @tail, @ring.lamps)
  var head = Head { size: 0, terms: [Term {}; 16] }
  for first in 0..4 {
    for last in 0..4 {
      head.terms[head.size] = Term {
        plane: (4 * last + first) * @stride,
        paths: u32(paths[first][last]),
      }

      head.size += Int(paths[first][last] > 0)
    }
  }

  head
}

// Counts them for a vector of odd tails, from the one at this place among them.
pub inline fn Counter.counts(self, head: Head, place: Size) -> Vector {
  var counts: Vector = [0; lanes]
  for term in head.terms[..head.size] {
    plane = @planes[term.plane + place..][..lanes]
    paths = term.paths

    // For speed, the plane is loaded in a loop of its own. If it's read where it's multiplied, that
    // loop takes a lane at a time, and a whole run can take half as long again.
    var closing: [TailPaths; lanes] = [0; lanes]
    for k in 0..lanes { closing[k] = plane[k] }
    for k in 0..lanes { counts[k] += paths * closing[k] }
  }

  counts
}

// Returns the paths through the lamps of a pattern from `low` up to `high`, which are read
// downward.
inline fn paths_through(ring: Ring, pattern: Pattern, low: Size, high: Size) -> Paths {
  var paths: Paths = [[1, 0, 0, 0], [0, 1, 0, 0], [0, 0, 1, 0], [0, 0, 0, 1]]
  for lamp in low..high {
    fits = fitting(ring, pattern, lamp)
    var longer: Paths = [[0; 4]; 4]
    for three in 0..8 {
      allowed = -Int((fits >> three) & 1)
      for last in 0..4 { longer[three / 2][last] += paths[three % 4][last] & allowed }
    }

    paths = longer
  }

  paths
}

// Visits each pattern that steps to this one.
pub fn each_of(ring: Ring, pattern: Pattern, visit: fn(Pattern)) {
  // By how many lamps are left to read, bit 4 * pair + first says that a path can go from that pair
  // back to its first one.
  var viable = [u32(0); max_lamps + 1]
  viable[0] = empty_paths
  for lamp in 0..ring.lamps {
    fits = u32(fitting(ring, pattern, lamp))
    var longer: u32 = 0
    for three in 0..8 {
      longer |= (((fits >> three) & 1) * ((viable[lamp] >> (4 * (three % 4))) & 0xf))
        << (4 * (three / 2))
    }

    viable[lamp + 1] = longer
  }

  var pending = List<(Int, Int)>()
  for first in 0..4 {
    if (viable[ring.lamps] >> (4 * first + first)) & 1 == 1 { pending.push((first, ring.lamps)) }
    while pending.pop() is some((begun, unread)) {
      // It goes on by a dark lamp if it can, and leaves the other way for later.
      var read = begun
      for lamp in reverse 0..unread {
        fits = u32(fitting(ring, pattern, lamp)) >> (2 * (read & 3))
        onward = viable[lamp] >> (8 * (read & 1) + first)
        by_dark = fits & onward & 1
        if by_dark & (fits >> 1) & (onward >> 4) != 0 { pending.push((2 * read + 1, lamp)) }
        read = 2 * read + Int(by_dark ^ 1)
      }

      visit(u32((read >> 1) & Int(ring.all_lit())))
    }
  }
}

// Returns a bit for each three lamps in a row that the rule turns into this lamp of the pattern.
inline fn fitting(ring: Ring, pattern: Pattern, lamp: Int) -> u8 {
  if (pattern >> lamp) & 1 == 1 { ring.rule } else { ~ring.rule }
}
