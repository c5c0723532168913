// Maps a ring by peeling all of its necklaces.
//
// Memory peaks at three u32s for each necklace, in `peel` and again in `trace_fates`.
import bitset { BitSet }
import ./cycle { Cycle }
import ./group { Group, Unreachable }
import ./necklaces { Id, Necklaces }
import ./peel { Peeled, lookahead }
import ./ring { Pattern, Ring }

// How many links of a long cycle are fetched at once.
const stretch = 1024

const necklaces_in_part = 1 << 18

// Groups are numbered from 0, in the order of their smallest necklaces.
pub type Whole {
  pub readonly unreachable: Unreachable,
  necklaces: Necklaces,
  firsts: BitSet,       // the smallest necklace of each group
  basins: List<Basin>,  // by group. It's empty if every pattern is on a cycle.
}

// The starts that lead into a group from outside it. Some pattern is always on a cycle, so their
// count fits in a u32 even for 32 lamps.
data Basin { starts: u32 = 0, lead_in: u32 = 0, slowest: Id = 0 }

// Where each necklace ends, and how many steps that takes.
data Fates { groups: List<u32>, lead_ins: List<u32> }

pub fn Whole.new(ring: Ring) -> Whole {
  necklaces = Necklaces.new(ring)
  var links = necklaces.successors()
  peeled = peel.peel(links)
  unreachable = Unreachable {
    count: necklaces.total_weight(peeled.unreachable),
    smallest: peeled.unreachable.first_from(0).map(id => necklaces.name(id)),
  }

  firsts = number_cycles(necklaces, edit links, peeled.on_cycle)

  // With nothing to peel there can be a group for every necklace, and no room for their basins.
  if unreachable.count == 0 { return Whole { unreachable, necklaces, firsts, basins: [] } }

  fates = trace_fates(links, peeled)
  basins = gather_basins(necklaces, fates, firsts.count())
  Whole { unreachable, necklaces, firsts, basins }
}

// The groups are divided into parts, so that several cores can go through them.
pub fn Whole.part_count(self) -> Size { @necklaces.count.ceil_div(necklaces_in_part) }

pub inline fn Whole.each_group_in<E>(self, part: Size, visit: fn(Group) fails E) {
  from = part * necklaces_in_part
  var number = @firsts.count_in(0, from)
  @necklaces.each_in(from, min(from + necklaces_in_part, @necklaces.count), (id, name) => {
    if @firsts.has(id) {
      visit(@group(number, name))
      number += 1
    }
  })
}

// Visits every group with its slowest start, in the order of their smallest patterns.
pub fn Whole.each_group<E>(self, visit: fn(Group, Pattern) fails E) {
  var number = 0
  for part in 0..@part_count() {
    @each_group_in(part, group => {
      visit(group, @slowest_start(number, group))
      number += 1
    })
  }
}

// Returns for each group the smallest start that has its lead-in, to whichever copy it leads.
pub fn Whole.slowest_starts(self, groups: [Group]) -> List<Pattern> {
  groups.map(group => {
    id = @necklaces.id_of(@necklaces.ring.smallest_rotation(group.cycle.pattern))
    @slowest_start(@firsts.count_in(0, id), group)
  })
}

fn Whole.slowest_start(self, number: Size, group: Group) -> Pattern {
  if group.lead_in == 0 { group.cycle.pattern } else { @necklaces.name(@basins[number].slowest) }
}

fn Whole.group(self, number: Size, smallest: Pattern) -> Group {
  cycle = Cycle.through(@necklaces.ring, smallest)
  basin = if @basins.is_empty() { Basin {} } else { @basins[number] }
  if Int(basin.starts) % cycle.copies != 0 { panic("rotated cycles have equally many starts") }
  Group {
    cycle,
    starts_each: cycle.period + Int(basin.starts) / cycle.copies,
    lead_in: basin.lead_in,
  }
}

// Replaces the link of each necklace on a cycle with the number of its group, and returns the
// smallest necklace of each group.
fn number_cycles(necklaces: Necklaces, edit links: [u32], on_cycle: BitSet) -> BitSet {
  var firsts = copy on_cycle, group: u32 = 0
  on_cycle.each_in(0, links.size, first => {
    if firsts.has(first) {
      var id = replace(edit links[first], group), length = 1
      while id != first {
        // Each link of a long cycle would miss the cache in turn, but the rule can say where they
        // lead without reading them.
        if length % stretch == 0 {
          for later in necklaces.path_after(id, stretch) { links.prefetch(later) }
        }

        length += 1
        firsts.remove(id)
        id = replace(edit links[id], group)
      }

      group += 1
    }
  })

  firsts
}

// Puts the peeled necklaces back, last first, so that each finds its successor's fate already
// known. Its link is then replaced with its group, as those on the cycles have been.
fn trace_fates(take links: List<u32>, take peeled: Peeled) -> Fates {
  var fates = Fates { lead_ins: List.filled(links.size, 0), groups: links }
  for at, id in reverse peeled.order {
    if peeled.order.get(at - 2 * lookahead) is some(later) { fates.prefetch(later) }
    if peeled.order.get(at - lookahead) is some(later) { fates.prefetch(fates.groups[later]) }
    fates.follow_link(id)
  }

  peeled.unreachable.each_in(0, fates.groups.size, id => {
    if fates.groups.get(id + lookahead) is some(later) { fates.prefetch(later) }
    fates.follow_link(id)
  })

  fates
}

inline fn Fates.follow_link(edit self, id: Size) {
  next = @groups[id]
  @groups[id] = @groups[next]
  @lead_ins[id] = @lead_ins[next] + 1
}

inline fn Fates.prefetch(self, id: Size) {
  @groups.prefetch(id)
  @lead_ins.prefetch(id)
}

fn gather_basins(necklaces: Necklaces, fates: Fates, group_count: Size) -> List<Basin> {
  var basins = List.filled(group_count, Basin {})
  for id, lead_in in fates.lead_ins {
    if lead_in == 0 { continue }
    edit basin = basins[fates.groups[id]]
    basin.starts += u32(necklaces.weight(id))
    if lead_in > basin.lead_in { (basin.lead_in, basin.slowest) = (lead_in, Id(id)) }
  }

  basins
}
