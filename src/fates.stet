// Finds where each id ends up under a map from ids to ids, by peeling it and putting it back.
import bitset { BitSet }
import ./name_set { Id }
import ./peel { lookahead }

const walker_count = 32

// Cycles are numbered from 0, in the order of their smallest ids.
pub data Fates {
  cycles: List<u32>,    // by id, the cycle that it reaches
  lead_ins: List<u32>,  // by id, how many steps that takes. It's empty if all are on cycles.
  firsts: List<Id>,     // by cycle, its smallest id
}

// `steps` says how long the link from an id is, which has to be at least 1.
pub inline fn Fates.of(take links: List<Id>, steps: fn(Id) -> u32) -> Fates {
  peeled = peel.peel(links)
  firsts = number_cycles(edit links, peeled.on_cycle)
  if peeled.unreachable.is_empty() { return Fates { cycles: links, lead_ins: [], firsts } }

  // The ids go back last first, so that each finds its successor's fate already known. Its link is
  // then replaced with its cycle, as those on the cycles have been.
  var fates = Fates { lead_ins: List.filled(links.size, 0), cycles: links, firsts }
  for at, id in reverse peeled.order {
    if peeled.order.get(at - 2 * lookahead) is some(later) { fates.prefetch(later) }
    if peeled.order.get(at - lookahead) is some(later) { fates.prefetch(fates.cycles[later]) }
    fates.follow_link(id, steps(id))
  }

  peeled.unreachable.each_in(0, fates.cycles.size, id => {
    if fates.cycles.get(id + lookahead) is some(later) { fates.prefetch(later) }
    fates.follow_link(id, steps(Id(id)))
  })

  fates
}

pub inline fn Fates.lead_in(self, id: Size) -> u32 {
  if @lead_ins.is_empty() { 0 } else { @lead_ins[id] }
}

inline fn Fates.follow_link(edit self, id: Size, steps: u32) {
  next = @cycles[id]
  @cycles[id] = @cycles[next]
  @lead_ins[id] = @lead_ins[next] + steps
}

inline fn Fates.prefetch(self, id: Size) {
  @cycles.prefetch(id)
  @lead_ins.prefetch(id)
}

// Replaces the link of each id on a cycle with the cycle's number, and returns their smallest ids.
fn number_cycles(edit links: [u32], on_cycle: BitSet) -> List<Id> {
  // Stretches begin at the smallest ids that are left, so a cycle's first has its smallest id.
  var stretches = cut_into_stretches(edit links, copy on_cycle), firsts = List<Id>()
  var is_numbered = BitSet.new()
  for first in 0..stretches.size {
    if is_numbered.has(first) { continue }
    var at = first
    while is_numbered.add(at) { at = replace(edit stretches[at].next, u32(firsts.size)) }
    firsts.push(stretches[first].start)
  }

  links.parallel_chunks(1 << 14, (first, edit part) => {
    for at, edit link in part {
      if on_cycle.has(first + at) { link = stretches[link].next }
    }
  })

  firsts
}

// A piece of a cycle, and the number of the piece that follows it.
data Stretch { start: Id, next: u32 = 0 }

data Walker { stretch: u32, id: Id }

// Each link of a cycle would miss the cache in turn. So several walkers go at once, each until it
// meets the start of a stretch, and replace the links that they pass with their stretch's number.
fn cut_into_stretches(edit links: [u32], take unwalked: BitSet) -> List<Stretch> {
  var stretches = List<Stretch>(), walkers = List<Walker>(), from = 0
  loop {
    while walkers.size < walker_count and unwalked.first_from(from) is some(start) {
      stretch = u32(stretches.size)
      stretches.push(Stretch { start: Id(start) })
      unwalked.remove(start)
      walkers.push(Walker { stretch, id: replace(edit links[start], stretch) })
      from = start + 1
    }

    if walkers.is_empty() { return stretches }

    // If there was no start left to find, there's no need to look again.
    if walkers.size < walker_count { from = links.size }

    var kept = 0
    for at in 0..walkers.size {
      Walker { stretch, id } = walkers[at]
      if unwalked.remove(id) {
        next = replace(edit links[id], stretch)
        links.prefetch(next)
        walkers[kept] = Walker { stretch, id: next }
        kept += 1
      } else {
        stretches[stretch].next = links[id]
      }
    }

    walkers.truncate(kept)
  }
}
