// Maps a ring under a rule that loses many patterns, by peeling many layers at once.
//
// The core is the necklaces that still have a predecessor after a leap of several steps. It's
// small, it holds every cycle, and it's all that is stored. Each reachable necklace then leaps into
// it once more to find its group, and is counted there once for each of its predecessors. So the
// unreachable necklaces, which are most of them, are never stepped.
import parallel
import cpu/simd
import ./batch { Batch }
import ./census { Census }
import ./cycle { Cycle }
import ./fates { Fates }
import ./group { Group }
import ./leap { Leap, landings, mark_landings, max_leap }
import ./name_set { Id, Numbered }
import ./predecessors { Counter }
import ./ring { Pattern, Ring }
import ./vector { Mask, Vector, lanes }

// A tag holds a pattern's group, and in its low bits a depth. Of the reachable patterns in a group,
// those that are farthest from its cycle have the highest depth.
//
// In a shallow group, where the core is just the cycle, the depth is the lead-in. In any other,
// it's `deepest` for the farthest patterns, and 0 for the rest.
pub type Tag = u32

const depth_bits = 5
const deepest = (1 << depth_bits) - 1

// The depth of a shallow group's own cycle, in the core's table. It says to count the steps there.
const uncounted = max_leap + 1

// Most necklaces can be nearer to their cycles than this, and those are easy to find from there.
pub const least_outlier_depth = 2

pub inline fn group_of(tag: Tag) -> u32 { tag >> depth_bits }

pub inline fn depth_of(tag: Tag) -> u32 { tag & deepest }

// Groups are numbered from 0, in the order of their smallest patterns.
pub type Core {
  pub readonly ring: Ring,
  leap: Leap,
  members: Numbered,
  tags: List<Tag>,  // by member
  pub readonly basins: List<Basin>,

  // Every reachable necklace that has its group's highest depth, unless that's below
  // `least_outlier_depth`, and some others.
  pub readonly outliers: List<List<Outlier>> = [],
}

// All the starts that reach one group, which is known by its smallest pattern.
pub data Basin {
  starts: Int,  // of all the copies together
  smallest: Pattern,
  farthest: u32,  // the longest lead-in of a reachable pattern
}

pub data Outlier { name: Pattern, tag: Tag }

// What one thread has found out about each group, from its share of the reachable necklaces.
data Share { predecessors: List<u32>, depths: List<u32>, outliers: List<Outlier> = [] }

pub fn Core.new(census: Census, leap: Leap) -> Core {
  var core = Core.peeled(census, leap)
  core.count_starts(census)
  core
}

// Finds the groups, but none of their starts.
fn Core.peeled(census: Census, leap: Leap) -> Core {
  ring = census.ring
  (members, names) = Numbered.of(mark_landings(census, leap))
  Fates { cycles, lead_ins, firsts } = take Fates.of(linked(ring, members, names), _ => 1)

  // By group, the longest lead-in in the core.
  var longest = List.filled(firsts.size, u32(0))
  for id, lead_in in lead_ins { longest[cycles[id]] = max(longest[cycles[id]], lead_in) }

  var tags = cycles
  tags.parallel_chunks(1 << 14, (first, edit part) => {
    for at, edit tag in part {
      depth: u32 = if longest[tag] == 0 {
        uncounted
      } else if lead_ins[first + at] == longest[tag] {
        deepest
      } else {
        0
      }

      tag = (tag << depth_bits) | depth
    }
  })

  smallest = members.names_of(firsts)
  basins = parallel.filled_by(firsts.size, number => {
    farthest = if longest[number] == 0 { 0 } else { longest[number] + u32(leap) }
    Basin { starts: 0, smallest: smallest[number], farthest }
  })

  Core { ring, leap, members, tags, basins }
}

// Replaces each member's name with the id of the member that it steps to.
fn linked(ring: Ring, members: Numbered, take names: List<Pattern>) -> List<Id> {
  names.parallel_chunks(1 << 12, (_, edit part) => {
    var next = landings(ring, Batch.of(part), 1)
    members.replace_with_ids(edit next)
    part.copy_from(next.items())
  })

  names
}

pub fn Core.group(self, number: Size) -> Group {
  basin = @basins[number]
  cycle = Cycle.through(@ring, basin.smallest)

  // A slowest start is unreachable, so it's one step before the farthest reachable pattern.
  has_lead_in = basin.starts > cycle.period * cycle.copies
  Group.of(cycle, basin.starts, if has_lead_in { Int(basin.farthest) + 1 } else { 0 })
}

// Returns the number of the group that has this as its smallest pattern.
pub fn Core.number_of(self, smallest: Pattern) -> Size {
  @basins.partition_point(basin => basin.smallest < smallest)
}

// Returns the highest depth in a group.
pub inline fn Core.depth(self, number: Size) -> u32 {
  farthest = @basins[number].farthest
  if farthest > @leap { deepest } else { farthest }
}

// Returns true if the pattern is in the core. In a shallow group, that means it's on a cycle.
pub fn Core.has(self, pattern: Pattern) -> Bool {
  @members.set.has([@ring.smallest_rotation(pattern); lanes]) != 0
}

// Returns the tags of these reachable necklaces, where those of shallow groups are `uncounted`.
pub simd fn Core.tags_of(self, names: Batch) -> Batch {
  simd.enable_gathers()
  var found = landings(@ring, names, @leap)
  @members.replace_with_ids(edit found)
  for at in 0..found.size by lanes { found.set(at, vector.gathered(@tags, found.vector(at))) }
  found
}

// Picks those of these necklaces that are deeper than `depths` has for their groups, or as deep if
// that's at least `ties_from`. Returns their places, and their tags with the depths counted.
pub simd fn Core.select_deep(
  self,
  names: Batch,
  tags: Batch,
  depths: [u32],
  ties_from: u32,
) -> (Batch, Batch) {
  simd.enable_gathers()

  // In most groups, nearly all have a depth of 0 and can be left out at once.
  var places = Batch.with_room(names.size), found = Batch.with_room(names.size)
  for at in 0..names.size by lanes {
    var some_places: Vector = [0; lanes]
    for k in 0..lanes { some_places[k] = u32(at) | u32(k) }
    some_tags = tags.vector(at)
    places.add(some_places, names.in_use(at) & vector.lanes_where(k => depth_of(some_tags[k]) != 0))
  }

  count = places.rewind()
  for at in 0..count by lanes {
    some_places = places.vector(at)
    var some_tags = tags.gather(some_places), floors: Vector = [0; lanes]
    for k in 0..lanes { floors[k] = group_of(some_tags[k]) }
    floors = vector.gathered(depths, floors)
    for k in 0..lanes { floors[k] += u32(floors[k] < ties_from) }

    in_use = vector.first_lanes(count - at)
    shallow = in_use & vector.lanes_where(k => depth_of(some_tags[k]) == uncounted)
    if shallow != 0 {
      counted = @count_depths(names.gather(some_places), shallow, floors)
      for k in 0..lanes {
        some_tags[k] = if (shallow >> k) & 1 == 1 {
          (some_tags[k] & ~u32(deepest)) | counted[k]
        } else {
          some_tags[k]
        }
      }
    }

    are_deep = in_use & vector.lanes_where(k => depth_of(some_tags[k]) >= floors[k])
    places.add(some_places, are_deep)
    found.add(some_tags, are_deep)
  }

  (places, found)
}

// Returns how many steps the chosen lanes take to reach the core. If that's below the lane's floor,
// the number that's returned is only some other one below it.
inline fn Core.count_depths(self, names: Vector, chosen: Mask, floors: Vector) -> Vector {
  // Most are in the core just before their floor, and one look there shows it.
  ring = @ring
  var depths: Vector = [0; lanes], now = names, steps: u32 = 0
  for k in 0..lanes {
    depths[k] = if (chosen >> k) & 1 == 1 { max(floors[k], 1) - 1 } else { 0 }
  }

  while vector.lanes_where(k => steps < depths[k]) != 0 {
    for k in 0..lanes {
      now[k] = if steps < depths[k] { ring.step(now[k]) } else { now[k] }
    }

    steps += 1
  }

  if steps > 0 { now = vector.named(ring, now) }
  var outside = chosen & ~@members.set.has(now)
  while outside != 0 {
    for k in 0..lanes { depths[k] += (outside >> k) & 1 }
    now = vector.named(ring, vector.stepped(ring, now, 1))
    outside &= ~@members.set.has(now)
  }

  depths
}

fn Core.count_starts(edit self, census: Census) {
  // Each share has figures for every group, so there are fewer shares if there are many groups.
  share_count = min(if @basins.size > 1 << 14 { 4 } else { 32 }, census.names.part_count())
  counter = Counter.new(@ring, census.names.tail)
  shares = parallel.filled_by(share_count, first_part => {
    var share = Share.new(@basins.size)
    for part in first_part..census.names.part_count() by share_count {
      (names, counts) = census.counted_in(part, counter)
      tags = @tags_of(names)
      for at, tag in tags.items() { share.predecessors[group_of(tag)] += counts.items()[at] }
      share.note_depths(self, names, tags)
    }

    share
  })

  for share in take shares { @add_share(share) }

  // A symmetric necklace holds fewer patterns than the others.
  names = Batch.of(census.names.symmetric.filter(name => predecessors.count(@ring, name) > 0))
  tags = @tags_of(names)
  for at, name in names.items() {
    starts = predecessors.count(@ring, name) * @ring.rotation_count(name)
    @basins[group_of(tags.items()[at])].starts += starts
  }

  var share = Share.new(@basins.size)
  share.note_depths(self, names, tags)
  @add_share(share)
}

fn Core.add_share(edit self, take share: Share) {
  lamps = @ring.lamps
  for number, edit basin in @basins {
    basin.starts += Int(share.predecessors[number]) * lamps
    if share.depths[number] != deepest {
      basin.farthest = max(basin.farthest, share.depths[number])
    }
  }

  @outliers.push(take share.outliers)
}

fn Share.new(group_count: Size) -> Share {
  Share { predecessors: List.filled(group_count, 0), depths: List.filled(group_count, 0) }
}

fn Share.note_depths(edit self, core: Core, names: Batch, tags: Batch) {
  (places, counted) = core.select_deep(names, tags, @depths, least_outlier_depth)
  for at, tag in counted.items() {
    edit highest = @depths[group_of(tag)]
    highest = max(highest, depth_of(tag))
    if depth_of(tag) >= max(highest, least_outlier_depth) {
      @outliers.push(Outlier { name: names.items()[places.items()[at]], tag })
    }
  }
}
