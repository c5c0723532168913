// The plain version, for tests. It goes a lamp and a start at a time, knows nothing about rotations
// that would save it work, and calls none of the program's code.

// Where one start ends. A cycle is named by its smallest pattern.
pub data Fate { cycle: Int, period: Int, lead_in: Int }

// A cycle, with the count of the starts that reach it and the longest of their lead-ins.
pub data Ending { cycle: Int, period: Int, starts: Int, lead_in: Int }

pub fn step(rule: Int, lamps: Int, pattern: Int) -> Int {
  var next = 0
  for lamp in 0..lamps {
    left = (pattern >> ((lamp + 1) % lamps)) & 1
    middle = (pattern >> lamp) & 1
    right = (pattern >> ((lamp + lamps - 1) % lamps)) & 1
    next += ((rule >> (4 * left + 2 * middle + right)) & 1) << lamp
  }

  next
}

// Returns a rule's twins in rising order, counting itself. On three lamps a step shows all of a
// rule, so it looks for the rules that take swapped patterns to swapped patterns there.
pub fn twins(rule: Int) -> List<Int> {
  swaps = [
    [0, 1, 2, 3, 4, 5, 6, 7],
    [0, 4, 2, 6, 1, 5, 3, 7],
    [7, 6, 5, 4, 3, 2, 1, 0],
    [7, 3, 5, 1, 6, 2, 4, 0],
  ]

  List.filled_by(256, other => other).filter(other => swaps.any(swapped => {
    every pattern in 0..8 {
      step(other, 3, swapped[pattern]) == swapped[step(rule, 3, pattern)]
    }
  }))
}

// Returns every rotation of the pattern, with repeats.
pub fn rotations(lamps: Int, pattern: Int) -> List<Int> {
  List.filled_by(lamps, places => {
    doubled = pattern << places
    doubled % (1 << lamps) + doubled / (1 << lamps)
  })
}

// Returns the fate of every start, by running each until it repeats a pattern.
pub fn fates(rule: Int, lamps: Int) -> List<Fate> {
  next = List.filled_by(1 << lamps, pattern => step(rule, lamps, pattern))
  List.filled_by(next.size, start => fate(start, pattern => next[pattern]))
}

pub fn fate(start: Int, next: fn(Int) -> Int) -> Fate {
  var seen_at = Map<Int, Int>(), now = start
  while not seen_at.has(now) {
    seen_at[now] = seen_at.size
    now = next(now)
  }

  lead_in = seen_at.get(now) else panic("the loop ends on a pattern that was seen")
  cycle = seen_at.keys()[lead_in..].min() else panic("a cycle has a pattern")
  Fate { cycle, period: seen_at.size - lead_in, lead_in }
}

// Returns the fewest steps, at least one, after which a pattern on a cycle is back, in place or
// rotated.
pub fn beat(rule: Int, lamps: Int, pattern: Int) -> Int {
  rotated = rotations(lamps, pattern)
  var steps = 1, now = step(rule, lamps, pattern)
  while not rotated.has(now) { (steps, now) = (steps + 1, step(rule, lamps, now)) }
  steps
}

// Returns how many starts reach a cycle that's just this pattern.
pub fn frozen_at(all_fates: [Fate], pattern: Int) -> Int {
  all_fates.count(it => it.period == 1 and it.cycle == pattern)
}

// How many starts are of each kind, and the longest beat and lead-in.
pub data Figures { lively: Int, brief: Int, sliding: Int, frozen: Int, beat: Int, lead_in: Int }

pub fn figures(rule: Int, lamps: Int, bar: Int) -> Figures {
  all = endings(fates(rule, lamps)).map(ending => (ending, beat(rule, lamps, ending.cycle)))
  Figures {
    lively: all.sum(((it, steps)) => if steps >= bar { it.starts } else { 0 }),
    brief: all.sum(((it, steps)) => if 2 <= steps < bar { it.starts } else { 0 }),
    sliding: all.sum(((it, steps)) => if steps == 1 and it.period > 1 { it.starts } else { 0 }),
    frozen: all.sum(((it, _)) => if it.period == 1 { it.starts } else { 0 }),
    beat: all.map(((_, steps)) => steps).max() else panic("there's a cycle"),
    lead_in: all.map(((it, _)) => it.lead_in).max() else panic("there's a cycle"),
  }
}

// Returns every cycle, in the order of their names.
pub fn endings(all_fates: [Fate]) -> List<Ending> {
  var by_cycle = Map<Int, Ending>()
  for each_fate in all_fates {
    Fate { cycle, period, lead_in } = each_fate
    edit ending = by_cycle.get_or_insert(cycle, Ending { cycle, period, starts: 0, lead_in: 0 })
    ending.starts += 1
    ending.lead_in = max(ending.lead_in, lead_in)
  }

  by_cycle.values().sorted_by(ending => ending.cycle)
}

// Returns for each pattern those that step to it, in order.
pub fn predecessors(rule: Int, lamps: Int) -> List<List<Int>> {
  var found = List.filled(1 << lamps, List<Int>())
  for start in 0..1 << lamps { found[step(rule, lamps, start)].push(start) }
  found
}

// Returns the patterns that no pattern steps to, in order.
pub fn unreachable(rule: Int, lamps: Int) -> List<Int> {
  reached = Set.of(List.filled_by(1 << lamps, pattern => step(rule, lamps, pattern)))
  List.filled_by(1 << lamps, pattern => pattern).filter(pattern => not reached.has(pattern))
}

// A cycle that's the smallest of its rotated copies, and the smallest of the starts that take the
// longest to reach any of them.
pub data Group { ending: Ending, copies: Int, slowest: Int }

pub fn groups(lamps: Int, all_fates: [Fate]) -> List<Group> {
  var found = List<Group>()
  for ending in endings(all_fates) {
    copies = Set.of(rotations(lamps, ending.cycle).map(rotated => all_fates[rotated].cycle))
    if copies.any(cycle => cycle < ending.cycle) { continue }
    slowest = all_fates.find_where(it => it.lead_in == ending.lead_in and copies.has(it.cycle))
      else panic("some start has the longest lead-in")
    found.push(Group { ending, copies: copies.size, slowest })
  }

  found
}
