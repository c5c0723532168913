// Maps a ring under a rule that loses many patterns, by peeling many layers at once.
//
// The core is the necklaces that still have a predecessor after a leap of several steps. It's
// small, it holds every cycle, and it's all that is stored. Each reachable necklace then leaps into
// it once more to find its group, and is counted there once for each of its predecessors. So the
// unreachable necklaces, which are most of them, are never stepped.
import parallel
import cpu/simd
import ./batch { Batch }
import ./census { Census }
import ./cycle { Cycle }
import ./fates { Fates }
import ./group { Group }
import ./name_set { NameSet, Numbered }
import ./predecessors { Counter }
import ./ring { Pattern, Ring }
import ./vector { Mask, Vector, lanes }
import ./rounds
import ./drift

// A tag holds a pattern's group, and in its low bits a depth. Of the reachable patterns in a group,
// those that are farthest from its cycle have the highest depth.
//
// In a shallow group, where the core is just the cycle, the depth is the lead-in. In any other,
// it's `deepest` for the farthest patterns, and 0 for the rest.
pub type Tag = u32

const depth_bits = 5
const deepest = (1 << depth_bits) - 1

// The depth of a shallow group's own cycle, in the core's table. It says to count the steps there.
const uncounted = deepest - 1

const max_leap = uncounted - 1

pub type Leap = Int where 0 <= it <= max_leap

// How many starts are followed to choose a leap, and how far.
const samples = 16
const longest_trail = 128

pub inline fn group_of(tag: Tag) -> u32 { tag >> depth_bits }

pub inline fn depth_of(tag: Tag) -> u32 { tag & deepest }

// Groups are numbered from 0, in the order of their smallest patterns.
pub type Core {
  pub readonly ring: Ring,
  leap: Leap,
  members: Numbered,
  tags: List<Tag>,  // by member
  pub readonly basins: List<Basin>,

  // Every reachable necklace that has its group's highest depth, unless that's 0, and some others.
  pub readonly outliers: List<List<Outlier>> = [],
}

pub data Basin {
  starts: Int,  // of all the copies together
  smallest: Pattern,
  core_lead_in: u32,  // the longest in the core
  depth: u8,          // the highest
}

pub data Outlier { name: Pattern, tag: Tag }

// What one thread has found out about each group, from its share of the reachable necklaces.
data Share { predecessors: List<u32>, depths: List<u32>, outliers: List<Outlier> = [] }

// Returns a leap that takes most patterns to their cycles, or else the longest. A shorter one is
// quicker to take, and lands nearer in memory. It goes by a few starts, since any leap is right.
pub fn choose_leap(ring: Ring) -> Leap {
  var leap: Leap = 0
  for sample in 1..=samples {
    var trail = List<Pattern>(), now = (u32(sample) *% 0x9e37_79b9) & ring.all_lit()
    loop {
      now = ring.smallest_rotation(ring.step(now))
      if trail.find(now) is some(lead_in) {
        leap = max(leap, min(lead_in, max_leap))
        break
      }

      if trail.size == longest_trail { return max_leap }
      trail.push(now)
    }
  }

  leap
}

pub fn Core.new(census: Census, leap: Leap) -> Core {
  ring = census.ring
  members = Numbered.of(mark_landings(census, leap))
  links = members.ids_of(id => ring.step(members.names[id]))
  Fates { cycles, lead_ins, firsts } = take Fates.of(links, _ => 1)

  var basins =
    firsts.map(id => Basin { starts: 0, smallest: members.names[id], core_lead_in: 0, depth: 0 })
  for id, lead_in in lead_ins {
    if lead_in > 0 {
      edit longest = basins[cycles[id]].core_lead_in
      longest = max(longest, lead_in)
    }
  }

  var tags = cycles
  tags.parallel_chunks(1 << 14, (first, edit part) => {
    for at, edit tag in part {
      longest = basins[tag].core_lead_in
      depth: u32 = if longest == 0 {
        uncounted
      } else if lead_ins[first + at] == longest {
        deepest
      } else {
        0
      }

      tag = (tag << depth_bits) | depth
    }
  })

  // Spare lanes may look up one past the last member.
  tags.push(0)
  var core = Core { ring, leap, members, tags, basins }
  core.count_starts(census)
  core
}

pub fn Core.group(self, number: Size) -> Group {
  basin = @basins[number]
  cycle = Cycle.through(@ring, basin.smallest)

  // A slowest start is unreachable, so it's one step before the farthest reachable pattern.
  farthest = if basin.core_lead_in > 0 { Int(basin.core_lead_in) + @leap } else { Int(basin.depth) }
  Group.of(
    cycle,
    basin.starts,
    if basin.starts > cycle.period * cycle.copies { farthest + 1 } else { 0 },
  )
}

// Returns the highest depth in each group.
pub fn Core.depths(self) -> List<u32> { @basins.map(basin => u32(basin.depth)) }

// Returns the tags of these reachable necklaces. A depth that's below its group's floor may come
// out as 0.
pub simd fn Core.tags_of(self, names: Batch, floors: [u32]) -> Batch {
  simd.enable_gathers()
  var found = landings(@ring, names, @leap)
  @members.replace_with_ids(edit found)
  for at in 0..found.size by lanes { found.set(at, vector.gathered(@tags, found.vector(at))) }
  for at in 0..found.size by lanes {
    tags = found.vector(at)
    shallow = names.in_use(at) & vector.lanes_where(k => depth_of(tags[k]) == uncounted)
    if shallow != 0 {
      found.set(at, @with_depths(tags, shallow, names.vector(at), floors))
    }
  }

  found
}

// Gives the tags of shallow groups their depths, by stepping until each pattern is in the core.
inline fn Core.with_depths(
  self,
  take tags: Vector,
  shallow: Mask,
  names: Vector,
  floors: [u32],
) -> Vector {
  ring = @ring
  var groups: Vector = [0; lanes]
  for k in 0..lanes { groups[k] = group_of(tags[k]) }

  // Most are in the core before their floor, and one look there shows it.
  var depths = vector.gathered(floors, groups), now = names, steps: u32 = 0
  for k in 0..lanes {
    depths[k] = if (shallow >> k) & 1 == 1 { max(depths[k], 1) - 1 } else { 0 }
  }

  while vector.lanes_where(k => steps < depths[k]) != 0 {
    for k in 0..lanes {
      now[k] = if steps < depths[k] { ring.step(now[k]) } else { now[k] }
    }

    steps += 1
  }

  if steps > 0 { now = vector.named(ring, now) }
  deep_enough = shallow & ~@members.set.has(now)
  var outside = deep_enough
  while outside != 0 {
    for k in 0..lanes { depths[k] += (outside >> k) & 1 }
    now = vector.named(ring, vector.stepped(ring, now, 1))
    outside &= ~@members.set.has(now)
  }

  for k in 0..lanes {
    depth = if (deep_enough >> k) & 1 == 1 { depths[k] } else { 0 }
    tags[k] = if (shallow >> k) & 1 == 1 { (tags[k] & ~u32(deepest)) | depth } else { tags[k] }
  }

  tags
}

// Returns the names of the necklaces that these leap to.
fn landings(ring: Ring, take names: Batch, leap: Leap) -> Batch {
  drift.advance(ring, edit names, leap)
  names.replace_with_names(ring)
  names
}

// Marks the necklaces that the reachable ones leap to. Most land on one that's already marked, so
// the cores only read the bitmap, and the few that are new are added between rounds.
fn mark_landings(census: Census, leap: Leap) -> NameSet {
  var marked = NameSet.new(census.ring)
  rounds.each_while(census.names.part_count(), parts => {
    found = parallel.map(parts, part => {
      unmarked(marked, landings(census.ring, census.names_in(part, :reachable), leap))
    })

    for names in found { marked.add_all(names) }
    true
  })

  marked
}

simd fn unmarked(marked: NameSet, take names: Batch) -> List<Pattern> {
  simd.enable_gathers()
  count = names.rewind()
  for at in 0..count by lanes {
    some_names = names.vector(at)
    names.add(some_names, vector.first_lanes(count - at) & ~marked.has(some_names))
  }

  copy names.items()
}

fn Core.count_starts(edit self, census: Census) {
  // Each share has a tally for every group, so there are fewer shares if there are many groups.
  share_count = min(if @basins.size > 1 << 16 { 4 } else { 32 }, census.names.part_count())
  counter = Counter.new(@ring, census.names.tail)
  shares = parallel.filled_by(share_count, first_part => {
    var share = Share {
      predecessors: List.filled(@basins.size, 0),
      depths: List.filled(@basins.size, 0),
    }

    for part in first_part..census.names.part_count() by share_count {
      (names, counts) = census.counted_in(part, counter)
      tags = @tags_of(names, share.depths)
      share.add(names.items(), counts.items(), tags.items())
    }

    share
  })

  for share in take shares {
    for number, edit basin in @basins {
      basin.add(Int(share.predecessors[number]) * census.ring.lamps, share.depths[number])
    }

    @outliers.push(take share.outliers)
  }

  // A symmetric necklace holds fewer patterns than the others.
  symmetric = census.names.symmetric.filter(name => predecessors.count(@ring, name) > 0)
  tags = copy @tags_of(Batch.of(symmetric), @depths()).items()
  var outliers = List<Outlier>()
  for at, name in symmetric {
    starts = predecessors.count(@ring, name) * @ring.rotation_count(name)
    @basins[group_of(tags[at])].add(starts, depth_of(tags[at]))
    if depth_of(tags[at]) > 0 { outliers.push(Outlier { name, tag: tags[at] }) }
  }

  @outliers.push(outliers)
}

inline fn Basin.add(edit self, starts: Int, depth: u32) {
  @starts += starts
  @depth = max(@depth, u8(depth))
}

fn Share.add(edit self, names: [Pattern], counts: [u32], tags: [Tag]) {
  require names.size == tags.size, counts.size == tags.size

  for at, tag in tags { @predecessors[group_of(tag)] += counts[at] }
  for at, tag in tags {
    if depth_of(tag) > 0 and depth_of(tag) >= @depths[group_of(tag)] {
      @depths[group_of(tag)] = depth_of(tag)
      @outliers.push(Outlier { name: names[at], tag })
    }
  }
}
