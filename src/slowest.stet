// Finds the slowest starts of a core's groups. Each is the smallest unreachable pattern that steps
// to one of its group's farthest reachable ones.
//
// Usually those have few predecessors, which are simply listed. Otherwise the unreachable necklaces
// are tried in order, which is quick just when there are many to find.
import bitset { BitSet }
import parallel
import ./census { Census }
import ./core { Core, depth_of, group_of, least_outlier_depth }
import ./cycle
import ./drift
import ./predecessors
import ./ring { Pattern }
import ./rounds

// Listing a pattern's predecessors costs about as much as this many more predecessors.
const setup_cost = 8

data Member { group: u32, pattern: Pattern }

// Returns how many predecessors can be listed in about the time that it takes to try every
// necklace.
pub fn listing_budget(census: Census) -> Int { census.ring.pattern_count() >> 10 }

// Returns a start for each of these groups, by number. One with no lead-in gets its own pattern.
pub fn starts(census: Census, core: Core, groups: [Int], budget: Int) -> List<Pattern> {
  var best = List.filled(core.basins.size, core.ring.all_lit()), wanted = BitSet.new()
  for group in groups {
    if core.group(group).lead_in > 0 {
      wanted.add(group)
    } else {
      best[group] = core.basins[group].smallest
    }
  }

  // Each group has an equal share of the budget.
  var plan = Plan { left: List.filled(core.basins.size, 0), searched: BitSet.new() }
  share = budget / max(wanted.count(), 1)
  for group in wanted.iter() { plan.left[group] = share }

  farthest = plan.affordable(core, farthest_in(core, wanted, edit plan))
  for start in parallel.map(farthest, member => smallest_start(core, member)) {
    best[start.group] = min(best[start.group], start.pattern)
  }

  search(census, core, take plan.searched, edit best)
  groups.map(group => best[group])
}

// What each group has left of its budget, and the groups that have run out.
type Plan { left: List<Int>, searched: BitSet }

inline fn Plan.spend(edit self, group: Size, cost: Int) -> Bool {
  @left[group] -= cost
  if @left[group] < 0 { @searched.add(group) }
  @left[group] >= 0
}

// Pays for listing the predecessors of these, and returns the ones whose groups could.
fn Plan.affordable(edit self, core: Core, members: [Member]) -> List<Member> {
  counts = parallel.map(members, member => predecessors.count(core.ring, member.pattern))
  for at, member in members { _ = @spend(member.group, counts[at]) }
  members.filter(member => not @searched.has(member.group))
}

// Returns a rotation of each of the farthest reachable patterns in these groups, as far as the
// budget goes. It may add some unreachable ones.
fn farthest_in(core: Core, groups: BitSet, edit plan: Plan) -> List<Member> {
  var farthest = List<Member>(), on_cycles = List<Member>()
  for outliers in core.outliers {
    for outlier in outliers {
      group = group_of(outlier.tag)
      if groups.has(group)
          and depth_of(outlier.tag) == core.depth(group)
          and plan.spend(group, setup_cost) {
        farthest.push(Member { group, pattern: outlier.name })
      }
    }
  }

  for group in groups.iter() {
    if core.depth(group) >= least_outlier_depth or not plan.spend(group, setup_cost) { continue }

    cycle.each_on_lap(core.ring, core.basins[group].smallest, pattern => {
      if plan.spend(group, setup_cost) { on_cycles.push(Member { group: u32(group), pattern }) }
    })
  }

  farthest.append(on_cycles.filter(member => core.depth(member.group) == 0))
  for member in plan.affordable(core, on_cycles.filter(member => core.depth(member.group) == 1)) {
    predecessors.each_of(core.ring, member.pattern, pattern => {
      if not core.has(pattern) and plan.spend(member.group, setup_cost) {
        farthest.push(Member { ..member, pattern })
      }
    })
  }

  farthest
}

// Returns the smallest name of an unreachable predecessor, or the largest pattern if there's none.
fn smallest_start(core: Core, member: Member) -> Member {
  // If the farthest are the cycle itself, each has a predecessor on it. Any other is unreachable.
  is_on_cycle = core.depth(member.group) == 0
  var smallest = core.ring.all_lit()
  predecessors.each_of(core.ring, member.pattern, start => {
    name = core.ring.smallest_rotation(start)
    if name < smallest and not (is_on_cycle and core.has(name)) { smallest = name }
  })

  Member { ..member, pattern: smallest }
}

fn search(census: Census, core: Core, take missing: BitSet, edit best: [Pattern]) {
  if missing.is_empty() { return }
  depths = List.filled_by(core.basins.size, group => core.depth(group))
  rounds.each_while(census.names.part_count(), parts => {
    for found in parallel.map(parts, part => slowest_in(census, core, depths, missing, part)) {
      for start in found {
        best[start.group] = min(best[start.group], start.pattern)
        missing.remove(start.group)
      }
    }

    not missing.is_empty()
  })
}

// Returns the starts in this part that are as slow as any in one of these groups.
fn slowest_in(
  census: Census,
  core: Core,
  depths: [u32],
  groups: BitSet,
  part: Size,
) -> List<Member> {
  names = census.names_in(part, :unreachable)
  var next = copy names, found = List<Member>()
  drift.advance(core.ring, edit next, 1)
  next.replace_with_names(core.ring)
  (places, tags) = core.select_deep(next, core.tags_of(next), depths, 0)
  for at, tag in tags.items() {
    if groups.has(group_of(tag)) {
      found.push(Member { group: group_of(tag), pattern: names.items()[places.items()[at]] })
    }
  }

  found
}
