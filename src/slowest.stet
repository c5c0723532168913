// Finds the slowest starts of a core's groups. Each is the smallest unreachable pattern that steps
// to one of its group's farthest reachable ones.
//
// Usually those have few predecessors, which are simply listed. Otherwise the unreachable necklaces
// are tried in order, which is quick just when there are many to find.
import bitset { BitSet }
import parallel
import ./census { Census }
import ./core { Core, Outlier, Tag, depth_of, group_of }
import ./cycle
import ./predecessors
import ./ring { Pattern }
import ./rounds
import ./drift

// Listing a pattern's predecessors costs about as much as this many more predecessors.
const setup_cost = 8

// Returns how many predecessors can be listed in about the time that it takes to try every
// necklace.
pub fn listing_budget(census: Census) -> Int { census.ring.pattern_count() >> 11 }

// Returns a start for each of these groups, by number. One with no lead-in gets its own pattern.
pub fn starts(census: Census, core: Core, groups: [Int], budget: Int) -> List<Pattern> {
  ring = census.ring
  var best = List.filled(core.basins.size, ring.all_lit()), costs = List.filled(core.basins.size, 0)
  var listed = BitSet.new(), searched = BitSet.new()
  for group in groups {
    if core.group(group).lead_in == 0 {
      best[group] = core.basins[group].smallest
    } else {
      listed.add(group)
    }
  }

  budget_each = budget / max(listed.count(), 1)
  each_farthest(core, copy listed, (group, pattern) => {
    if searched.has(group) { return }
    costs[group] += setup_cost + predecessors.count(ring, pattern)
    if costs[group] > budget_each {
      searched.add(group)
      return
    }

    predecessors.each_of(ring, pattern, start => {
      name = ring.smallest_rotation(start)
      if name < best[group] and predecessors.count(ring, name) == 0 { best[group] = name }
    })
  })

  search(census, core, searched, edit best)
  groups.map(group => best[group])
}

// Visits a rotation of each of the farthest reachable patterns in these groups.
inline fn each_farthest(core: Core, groups: BitSet, visit: fn(Size, Pattern)) {
  for outliers in core.outliers {
    for outlier in outliers {
      if is_farthest_in(core, groups, outlier.tag) { visit(group_of(outlier.tag), outlier.name) }
    }
  }

  for group in groups.iter() {
    basin = core.basins[group]
    if basin.depth == 0 {
      cycle.each_on_lap(core.ring, basin.smallest, name => visit(group, name))
    }
  }
}

inline fn is_farthest_in(core: Core, groups: BitSet, tag: Tag) -> Bool {
  groups.has(group_of(tag)) and depth_of(tag) == core.basins[group_of(tag)].depth
}

fn search(census: Census, core: Core, take missing: BitSet, edit best: [Pattern]) {
  if missing.is_empty() { return }
  depths = core.depths()
  rounds.each_while(census.names.part_count(), parts => {
    for found in parallel.map(parts, part => slowest_in(census, core, depths, missing, part)) {
      for start in found {
        group = group_of(start.tag)
        best[group] = min(best[group], start.name)
        missing.remove(group)
      }
    }

    not missing.is_empty()
  })
}

// Returns the starts in this part that are as slow as any in one of these groups.
fn slowest_in(
  census: Census,
  core: Core,
  depths: [u32],
  groups: BitSet,
  part: Size,
) -> List<Outlier> {
  names = census.names_in(part, :unreachable)
  var next = copy names, found = List<Outlier>()
  drift.advance(census.ring, edit next, 1)
  next.replace_with_names(census.ring)
  for at, tag in core.tags_of(next, depths).items() {
    if is_farthest_in(core, groups, tag) { found.push(Outlier { name: names.items()[at], tag }) }
  }

  found
}
