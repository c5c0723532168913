// Takes necklaces several steps at once, and marks where they land. Those are the ones that still
// have a predecessor after that many layers are peeled.
import parallel
import cpu/simd
import ./batch { Batch }
import ./census { Census }
import ./drift
import ./name_set { NameSet }
import ./ring { Pattern, Ring }
import ./rounds
import ./vector { lanes }

// The core's tags have five bits for a count of steps up to this, and for two special values.
pub const max_leap = 29

pub type Leap = Int where 0 <= it <= max_leap

// How many starts are followed to choose a leap, and how far.
const samples = 16
const longest_trail = 128

// Returns a leap that takes most patterns to their cycles, or else the longest. A shorter one is
// quicker to take, and lands nearer in memory. It goes by a few starts, since any leap is right.
pub fn choose_leap(ring: Ring) -> Leap {
  var leap: Leap = 0
  for sample in 1..=samples {
    var trail = List<Pattern>(), now = (u32(sample) *% 0x9e37_79b9) & ring.all_lit()
    loop {
      now = ring.smallest_rotation(ring.step(now))
      if trail.find(now) is some(lead_in) {
        leap = max(leap, min(lead_in, max_leap))
        break
      }

      if trail.size == longest_trail { return max_leap }
      trail.push(now)
    }
  }

  leap
}

// Returns the names of the necklaces that these leap to.
pub fn landings(ring: Ring, take names: Batch, leap: Leap) -> Batch {
  if leap == 0 { return names }
  drift.advance(ring, edit names, leap)
  names.replace_with_names(ring)
  names
}

// Marks the necklaces that the reachable ones leap to. Most land on one that's already marked, so
// the threads only read the bitmap, and the few that are new are added between rounds.
pub fn mark_landings(census: Census, leap: Leap) -> NameSet {
  var marked = NameSet.new(census.ring)
  rounds.each(census.names.part_count(), parts => {
    found = parallel.map(parts, part => {
      unmarked(marked, landings(census.ring, census.names_in(part, :reachable), leap))
    })

    for names in found { marked.add_all(names) }
  })

  marked
}

simd fn unmarked(marked: NameSet, take names: Batch) -> List<Pattern> {
  simd.enable_gathers()
  count = names.rewind()
  for at in 0..count by lanes {
    some_names = names.vector(at)
    names.add(some_names, vector.first_lanes(count - at) & ~marked.has(some_names))
  }

  copy names.items()
}
