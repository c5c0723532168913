// Tells which patterns are stations, where a chain is cut. It does so at every step of a walk, so
// it uses word operations that don't care how the pattern is rotated.
//
// A waypoint has a long run of dark lamps. A name begins with its longest run, so the waypoints are
// the smallest names. A junction has several predecessors.
import ./ancestry { Ancestry }
import ./drift { Run }
import ./predecessors
import ./ring { Pattern, Ring, max_lamps }
import ./vector { Mask, Vector, lanes }

pub const min_lamps = 3

const max_word = 4

pub type Stations {
  ring: Ring,
  pub readonly waypoint_limit: Pattern,  // Names are waypoints just if they're below this.
  pub readonly has_junctions: Bool,
  stretches: [Shift; 2],  // the rotations that turn runs of three into runs of full length
  screen: Screen?,
} where ring.lamps >= min_lamps

data Shift { left: Places, right: Places }

type Places = u32 where it < max_lamps

// Two words that no junction has, of three lamps or four. Most patterns have one of them, and
// needn't be looked up. Each of their lamps is spread over a whole u32.
data Screen { words: [[u32; max_word]; 2], ignores_last: u32 }

pub fn Stations.new(ring: Ring, waypoint_run: Run, has_junctions: Bool) -> Stations {
  require waypoint_run <= ring.lamps

  first = min(waypoint_run - 3, 3)
  Stations {
    ring,
    waypoint_limit: u32(1) << (ring.lamps - waypoint_run),
    has_junctions,
    stretches: [Shift.new(ring, first), Shift.new(ring, waypoint_run - 3 - first)],
    screen: Screen.of(ring.rule, max_word - 1) else Screen.of(ring.rule, max_word),
  }
}

pub inline fn Stations.waypoints(self, patterns: Vector) -> Mask {
  var runs: Vector = [0; lanes]
  for k in 0..lanes {
    lit = patterns[k] | drift.rotated(@ring, patterns[k], 1) | drift.rotated(@ring, patterns[k], 2)
    runs[k] = ~lit & @ring.all_lit()
  }

  for shift in @stretches {
    for k in 0..lanes {
      runs[k] &= (runs[k] <<% shift.left) | (runs[k] >> shift.right)
    }
  }

  vector.lanes_where(k => runs[k] != 0)
}

// Returns the lanes that may hold junctions.
pub inline fn Stations.suspects(self, patterns: Vector) -> Mask {
  if not @has_junctions { return 0 }
  some(screen) = @screen else return u32.max_value()
  var found: Vector = [0; lanes]
  for word in screen.words {
    for k in 0..lanes {
      differences = (patterns[k] ^ word[0])
        | (drift.rotated(@ring, patterns[k], 1) ^ word[1])
        | (drift.rotated(@ring, patterns[k], 2) ^ word[2])
        | ((drift.rotated(@ring, patterns[k], 3) ^ word[3]) & ~screen.ignores_last)
      found[k] |= ~differences
    }
  }

  vector.lanes_where(k => found[k] & @ring.all_lit() == 0)
}

// Returns those of the suspects that do hold junctions.
pub inline fn junctions_among(ancestry: Ancestry, patterns: [Pattern], suspects: Mask) -> Mask {
  var junctions: Mask = 0
  vector.each_lane(suspects, k => { junctions |= u32(ancestry.is_junction(patterns[k])) << k })
  junctions
}

fn Shift.new(ring: Ring, places: Int) -> Shift {
  Shift { left: u32(places), right: u32((ring.lamps - places) % ring.lamps) }
}

fn Screen.of(rule: u8, length: Int) -> Screen? {
  require 1 <= length <= max_word

  words = List
    .filled_by(1 << length, word => u32(word))
    .filter(word => predecessors.is_decisive(rule, word, length))
  chosen = [try words.first(), try words.last()]
  var screen = Screen { words: [[0; max_word]; 2], ignores_last: spread(length < max_word) }
  for at, word in chosen {
    for lamp in 0..length {
      screen.words[at][lamp] = spread((word >> (length - 1 - lamp)) & 1 == 1)
    }
  }

  screen
}

inline fn spread(is_set: Bool) -> u32 {
  if is_set { u32.max_value() } else { 0 }
}
