// Maps a ring under a rule that loses many patterns, by peeling many layers at once.
//
// The core is the necklaces that still have a predecessor after a leap of several steps. It's
// small, it holds every cycle, and it's all that is stored. Each reachable necklace then leaps into
// it once more to find its group, and is counted there once for each of its predecessors. So the
// unreachable necklaces, which are most of them, are never stepped.
import parallel
import cpu/simd
import ./census { Census }
import ./cycle { Cycle }
import ./fates { Fates }
import ./group { Group }
import ./name_set { NameSet, Numbered }
import ./ring { Pattern, Ring }
import ./vector { Vector, lanes }
import ./rounds

// A tag holds a pattern's group, and in its low bits a depth. Of the reachable patterns in a group,
// those that are farthest from its cycle have the highest depth.
//
// In a shallow group, where the core is just the cycle, the depth is the lead-in. In any other,
// it's `deepest` for the farthest patterns, and 0 for the rest.
pub type Tag = u32

const depth_bits = 5
const deepest = (1 << depth_bits) - 1

// The depth of a shallow group's own cycle, in the core's table. It says to count the steps there.
const uncounted = deepest - 1

pub type Leap = Int where 0 <= it < uncounted

pub inline fn group_of(tag: Tag) -> u32 { tag >> depth_bits }

pub inline fn depth_of(tag: Tag) -> u32 { tag & deepest }

// Groups are numbered from 0, in the order of their smallest patterns.
pub type Core {
  pub readonly ring: Ring,
  leap: Leap,
  members: Numbered,
  tags: List<Tag>,  // by member
  pub readonly basins: List<Basin>,

  // Every reachable necklace that has its group's highest depth, unless that's 0, and some others.
  pub readonly outliers: List<List<Outlier>> = [],
}

pub data Basin {
  starts: Int,  // of all the copies together
  smallest: Pattern,
  core_lead_in: u32,  // the longest in the core
  depth: u8,          // the highest
}

pub data Outlier { name: Pattern, tag: Tag }

// What one core has found out about a group, from its share of the reachable necklaces.
data Tally { predecessors: u32 = 0, depth: u32 = 0 }

data Share { tallies: List<Tally>, outliers: List<Outlier> }

pub fn Core.new(census: Census, leap: Leap) -> Core {
  ring = census.ring
  members = Numbered.of(mark_landings(census, leap))
  links = members.ids_of(id => ring.step(members.names[id]))
  Fates { cycles, lead_ins, firsts } = take Fates.of(links, _ => 1)

  var basins =
    firsts.map(id => Basin { starts: 0, smallest: members.names[id], core_lead_in: 0, depth: 0 })
  for id, lead_in in lead_ins {
    if lead_in > 0 {
      edit longest = basins[cycles[id]].core_lead_in
      longest = max(longest, lead_in)
    }
  }

  var tags = cycles
  tags.parallel_chunks(1 << 14, (first, edit part) => {
    for at, edit tag in part {
      longest = basins[tag].core_lead_in
      depth: u32 = if longest == 0 {
        uncounted
      } else if lead_ins[first + at] == longest {
        deepest
      } else {
        0
      }

      tag = (tag << depth_bits) | depth
    }
  })

  var core = Core { ring, leap, members, tags, basins }
  core.count_starts(census)
  core
}

pub fn Core.group(self, number: Size) -> Group {
  basin = @basins[number]
  cycle = Cycle.through(@ring, basin.smallest)

  // A slowest start is unreachable, so it's one step before the farthest reachable pattern.
  farthest = if basin.core_lead_in > 0 { Int(basin.core_lead_in) + @leap } else { Int(basin.depth) }
  Group.of(
    cycle,
    basin.starts,
    if basin.starts > cycle.period * cycle.copies { farthest + 1 } else { 0 },
  )
}

// Returns the tags of these reachable patterns.
pub simd fn Core.tags_of(self, patterns: [Pattern]) -> List<Tag> {
  simd.enable_gathers()
  ring = @ring
  var found = List.filled(patterns.size, Tag(0))
  for at in 0..patterns.size by lanes {
    var now = vector.load(patterns, at), tags: Vector = [0; lanes], is_outside: Vector = [0; lanes]
    for k in 0..lanes {
      now[k] = if at + k < patterns.size { now[k] } else { patterns[at] }
    }

    ids = @members.ids(vector.named(ring, vector.stepped(ring, now, @leap)))
    for k in 0..lanes { tags[k] = @tags[ids[k]] }
    for k in 0..lanes {
      is_outside[k] = u32(depth_of(tags[k]) == uncounted)
      tags[k] = if is_outside[k] == 1 { tags[k] & ~u32(deepest) } else { tags[k] }
    }

    while vector.lanes_where(k => is_outside[k] != 0) != 0 {
      lacking = @members.set.lacks(vector.named(ring, now))
      for k in 0..lanes {
        is_outside[k] &= lacking[k]
        tags[k] += is_outside[k]
      }

      now = vector.stepped(ring, now, 1)
    }

    vector.store(tags, edit found, at)
  }

  found
}

// Marks the necklaces that the reachable ones leap to. Most land on one that's already marked, so
// the cores only read the bitmap, and the few that are new are added between rounds.
fn mark_landings(census: Census, leap: Leap) -> NameSet {
  var marked = NameSet.new(census.ring)
  rounds.each_while(census.names.part_count(), parts => {
    for names in parallel.map(
      parts,
      part => new_landings(census.ring, census.all_in(part, :reachable), leap, marked),
    ) {
      marked.add_all(names)
    }

    true
  })

  marked
}

simd fn new_landings(
  ring: Ring,
  patterns: [Pattern],
  leap: Leap,
  marked: NameSet,
) -> List<Pattern> {
  simd.enable_gathers()
  var found = List.filled(patterns.size + lanes, Pattern(0)), end = 0
  for at in 0..patterns.size by lanes {
    landings = vector.named(ring, vector.stepped(ring, vector.load(patterns, at), leap))
    lacking = marked.lacks(landings)
    are_new = vector.lanes_where(k => lacking[k] != 0) & vector.first_lanes(patterns.size - at)
    end = vector.pack(landings, are_new, edit found, end)
  }

  found.truncate(end)
  found
}

fn Core.count_starts(edit self, census: Census) {
  // Each share has a tally for every group, so there are fewer shares if there are many groups.
  share_count = min(if @basins.size > 1 << 16 { 4 } else { 32 }, census.names.part_count())
  shares = parallel.filled_by(share_count, first_part => {
    var share = Share { tallies: List.filled(@basins.size, Tally {}), outliers: [] }
    for part in first_part..census.names.part_count() by share_count {
      names = census.asymmetric_in(part, :reachable)
      share.add(census, names, @tags_of(names))
    }

    share
  })

  for share in take shares {
    for number, tally in share.tallies {
      @basins[number].add(Int(tally.predecessors) * @ring.lamps, tally.depth)
    }

    @outliers.push(take share.outliers)
  }

  // A symmetric necklace holds fewer patterns than the others.
  symmetric = census.names.symmetric.filter(name => census.ancestry.count(name) > 0)
  tags = @tags_of(symmetric)
  var outliers = List<Outlier>()
  for at, name in symmetric {
    starts = census.ancestry.count(name) * @ring.rotation_count(name)
    @basins[group_of(tags[at])].add(starts, depth_of(tags[at]))
    if depth_of(tags[at]) > 0 { outliers.push(Outlier { name, tag: tags[at] }) }
  }

  @outliers.push(outliers)
}

inline fn Basin.add(edit self, starts: Int, depth: u32) {
  @starts += starts
  @depth = max(@depth, u8(depth))
}

simd fn Share.add(edit self, census: Census, names: [Pattern], tags: [Tag]) {
  require names.size == tags.size

  for at, name in names {
    tag = tags[at]
    edit tally = @tallies[group_of(tag)]
    tally.predecessors += u32(census.ancestry.count(name))
    if depth_of(tag) >= max(tally.depth, 1) {
      tally.depth = depth_of(tag)
      @outliers.push(Outlier { name, tag })
    }
  }
}
