// Tells which patterns are stations, where a chain is cut. It does so at every step of a walk, so
// it uses word operations that don't care how the pattern is rotated.
//
// A waypoint has a long run of dark lamps. A name begins with its longest run, so the waypoints are
// the smallest names. A junction has several predecessors.
import ./ancestry { Ancestry }
import ./dark_run { DarkRun }
import ./drift { Run }
import ./predecessors
import ./ring { Pattern, Ring, max_lamps }
import ./vector { Mask, Vector, lanes }

pub const min_lamps = 3

const max_word = 4

pub type Stations {
  pub readonly ring: Ring,
  pub readonly waypoint_limit: Pattern,  // Names are waypoints just if they're below this.
  pub readonly has_junctions: Bool,
  waypoint_run: DarkRun,
  screen: Screen?,
} where ring.lamps >= min_lamps
  claim @waypoint_run.ring == @ring and @waypoint_limit == 1 << (@ring.lamps - @waypoint_run.length)

// Two words that no junction has, of three lamps or four. Most patterns have one of them, and
// needn't be looked up. Each of their lamps is spread over a whole u32.
data Screen { words: [[u32; max_word]; 2], ignores_last: u32 }

pub fn Stations.new(ring: Ring, waypoint_run: Run, has_junctions: Bool) -> Stations {
  require waypoint_run <= ring.lamps
  claim result.ring == ring

  Stations {
    ring,
    waypoint_limit: u32(1) << (ring.lamps - waypoint_run),
    has_junctions,
    waypoint_run: DarkRun.new(ring, waypoint_run),
    screen: Screen.of(ring.rule, max_word - 1) else Screen.of(ring.rule, max_word),
  }
}

pub inline fn Stations.waypoints(self, patterns: Vector) -> Mask {
  claim every k in 0..lanes {
    if is_waypoint(@ring, @waypoint_limit, patterns[k]) { has_bit32(result, k) }
  }

  runs = @waypoint_run.starts(patterns)
  vector.lanes_where(k => runs[k] != 0)
}

pub spec fn is_waypoint(ring: Ring, limit: Pattern, pattern: Pattern) -> Bool {
  pattern <= ring.all_lit() and any places in 0..ring.lamps { ring.rotate(pattern, places) < limit }
}

// Returns the lanes that may hold junctions.
pub inline fn Stations.suspects(self, patterns: Vector) -> Mask {
  if not @has_junctions { return 0 }
  some(screen) = @screen else return u32.max_value()
  var found: Vector = [0; lanes]
  for word in screen.words {
    for k in 0..lanes {
      differences = (patterns[k] ^ word[0])
        | (drift.rotated(@ring, patterns[k], 1) ^ word[1])
        | (drift.rotated(@ring, patterns[k], 2) ^ word[2])
        | ((drift.rotated(@ring, patterns[k], 3) ^ word[3]) & ~screen.ignores_last)
      found[k] |= ~differences
    }
  }

  vector.lanes_where(k => found[k] & @ring.all_lit() == 0)
}

// Returns those of the suspects that do hold junctions.
pub inline fn junctions_among(ancestry: Ancestry, patterns: [Pattern], suspects: Mask) -> Mask {
  var junctions: Mask = 0
  vector.each_lane(suspects, k => { junctions |= u32(ancestry.is_junction(patterns[k])) << k })
  junctions
}

fn Screen.of(rule: u8, length: Int) -> Screen? {
  require 1 <= length <= max_word

  words = List
    .filled_by(1 << length, word => u32(word))
    .filter(word => predecessors.is_decisive(rule, word, length))
  chosen = [try words.first(), try words.last()]
  var screen = Screen { words: [[0; max_word]; 2], ignores_last: spread(length < max_word) }
  for at, word in chosen {
    for lamp in 0..length {
      screen.words[at][lamp] = spread((word >> (length - 1 - lamp)) & 1 == 1)
    }
  }

  screen
}

inline fn spread(is_set: Bool) -> u32 {
  if is_set { u32.max_value() } else { 0 }
}
