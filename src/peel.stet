// Peels a map from ids to ids. An id goes once nothing that's left leads to it, so those that stay
// are the ones on cycles.
import bitset { BitSet }
import parallel
import ./name_set { Id }

// The lists are too large for the cache, so loops ask for what they'll need this many ids later.
pub const lookahead = 32

pub data Peeled {
  unreachable: BitSet,  // the ids that have no predecessor, which go first
  order: List<Id>,      // the others that went, each after all of its predecessors
  on_cycle: BitSet,     // the ids that stayed
}

pub fn peel(next: [Id]) -> Peeled {
  reached = mark_reached(next)
  unreachable = reached.complement(next.size)
  if unreachable.is_empty() { return Peeled { unreachable, order: [], on_cycle: reached } }

  var waiting = count_predecessors(next)

  // Growing this list as it fills could take twice the memory.
  var order = List<Id>()
  order.reserve(next.size - unreachable.count())

  unreachable.each_in(0, next.size, id => {
    if next.get(id + lookahead) is some(later) { waiting.prefetch(later) }
    release(next[id], edit waiting, edit order)
  })

  var done = 0
  while done < order.size {
    if order.get(done + 2 * lookahead) is some(later) { next.prefetch(later) }
    if order.get(done + lookahead) is some(later) { waiting.prefetch(next[later]) }
    release(next[order[done]], edit waiting, edit order)
    done += 1
  }

  Peeled { unreachable, order, on_cycle: still_waiting(waiting) }
}

// Notes that one of the id's predecessors has gone. If it was the last, the id is ready to go too.
inline fn release(id: Id, edit waiting: [u32], edit order: List<Id>) {
  waiting[id] -= 1
  if waiting[id] == 0 { order.push(id) }
}

// Each of a few threads marks a bitmap of its own.
fn mark_reached(next: [Id]) -> BitSet {
  bitmaps = parallel.map(next.chunks(max(next.size.ceil_div(4), 1 << 16)).list(), ids => {
    var words = List.filled(next.size.ceil_div(64), u64(0))
    for id in ids { words[id >> 6] |= u64(1) << (id & 63) }
    BitSet.of_words(words)
  })

  var reached = BitSet.new()
  for bitmap in bitmaps { reached.add_all(bitmap) }
  reached
}

fn count_predecessors(next: [Id]) -> List<u32> {
  var counts = List.filled(next.size, u32(0))
  for at, id in next {
    if next.get(at + lookahead) is some(later) { counts.prefetch(later) }
    counts[id] += 1
  }

  counts
}

fn still_waiting(counts: [u32]) -> BitSet {
  BitSet.of_words(parallel.filled_by(counts.size.ceil_div(64), at => {
    var word: u64 = 0
    for bit, count in counts[64 * at..min(64 * at + 64, counts.size)] {
      word |= u64(count > 0) << bit
    }

    word
  }))
}
