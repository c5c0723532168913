// Finds where each id ends up under a map from ids to ids, by peeling it and putting it back.
import bitset { BitSet }
import ./name_set { Id }
import ./peel { lookahead }

// How many cycles are fetched side by side, and how far around.
const scouts = 32
const scout_range = 64

// Cycles are numbered from 0, in the order of their smallest ids.
pub data Fates {
  cycles: List<u32>,    // by id, the cycle that it reaches
  lead_ins: List<u32>,  // by id, how many steps that takes
  firsts: List<Id>,     // by cycle, its smallest id
}

// `steps` says how long the link from an id is, which has to be at least 1.
pub inline fn Fates.of(take links: List<Id>, steps: fn(Id) -> u32) -> Fates {
  peeled = peel.peel(links)
  firsts = number_cycles(edit links, take peeled.on_cycle)

  // The ids go back last first, so that each finds its successor's fate already known. Its link is
  // then replaced with its cycle, as those on the cycles have been.
  var fates = Fates { lead_ins: List.filled(links.size, 0), cycles: links, firsts }
  for at, id in reverse peeled.order {
    if peeled.order.get(at - 2 * lookahead) is some(later) { fates.prefetch(later) }
    if peeled.order.get(at - lookahead) is some(later) { fates.prefetch(fates.cycles[later]) }
    fates.follow_link(id, steps(id))
  }

  peeled.unreachable.each_in(0, fates.cycles.size, id => {
    if fates.cycles.get(id + lookahead) is some(later) { fates.prefetch(later) }
    fates.follow_link(id, steps(Id(id)))
  })

  fates
}

inline fn Fates.follow_link(edit self, id: Size, steps: u32) {
  next = @cycles[id]
  @cycles[id] = @cycles[next]
  @lead_ins[id] = @lead_ins[next] + steps
}

inline fn Fates.prefetch(self, id: Size) {
  @cycles.prefetch(id)
  @lead_ins.prefetch(id)
}

// Replaces the link of each id on a cycle with the cycle's number, and returns their smallest ids.
fn number_cycles(edit links: [u32], take unnumbered: BitSet) -> List<Id> {
  var firsts = List<Id>(), starts = List<Id>(), from = 0
  loop {
    starts.clear()
    for id in unnumbered.iter_from(from) {
      starts.push(Id(id))
      from = id + 1
      if starts.size == scouts { break }
    }

    if starts.is_empty() { return firsts }
    scout(links, starts)
    for first in starts {
      if not unnumbered.has(first) { continue }
      var id = first
      while unnumbered.remove(id) { id = replace(edit links[id], u32(firsts.size)) }
      firsts.push(first)
    }
  }
}

// Each link of a cycle would miss the cache in turn, but those of several can be awaited together.
fn scout(links: [Id], starts: [Id]) {
  var now = [Id(0); scouts], are_home: u32 = 0
  now[..starts.size].copy_from(starts)
  for _ in 0..scout_range {
    for k, start in starts {
      now[k] = links[now[k]]
      links.prefetch(now[k])
      are_home |= u32(now[k] == start) << k
    }

    if are_home.count_ones() == starts.size { return }
  }
}
