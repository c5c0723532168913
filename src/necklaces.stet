// A necklace is a pattern together with all of its rotations, and is named by the smallest of them.
//
// Rotated starts have rotated fates, so it's enough to follow the necklaces. A ring of 30 lamps has
// about a thirtieth as many of those as patterns, so a u32 for each costs about a bit per pattern.
import bitset { BitSet }
import ./ring { Lamps, Pattern, Ring }

// Necklaces are numbered from 0, in the order of their names.
pub type Id = u32

// How many patterns have their names worked out side by side.
const lanes = 64

pub type Necklaces {
  pub readonly ring: Ring,
  pub readonly count: Size,
  names: List<u64>,         // a bitmap, with a bit at the slot of each name
  names_before: List<u32>,  // how many bits are set before each word of it
  symmetric: BitSet,        // the few necklaces that hold fewer patterns than there are lamps
}

pub fn Necklaces.new(ring: Ring) -> Necklaces {
  var names = List.filled(last_slot(ring) / 64 + 1, u64(0)), symmetric = BitSet.new(), count = 0
  each_name(ring, (name, is_symmetric) => {
    slot = slot_of(ring, name)
    names[slot >> 6] |= u64(1) << (slot & 63)
    if is_symmetric { symmetric.add(count) }
    count += 1
  })

  var names_before = List.filled(names.size, u32(0))
  for at in 1..names.size {
    names_before[at] = names_before[at - 1] + u32(names[at - 1].count_ones())
  }

  Necklaces { ring, count, names, names_before, symmetric }
}

// Returns how many patterns the necklace holds.
pub inline fn Necklaces.weight(self, id: Size) -> Lamps {
  if @symmetric.has(id) { @ring.rotation_count(@name(id)) } else { @ring.lamps }
}

// Returns how many patterns these necklaces hold together.
pub fn Necklaces.total_weight(self, ids: BitSet) -> Int {
  var total = ids.count() * @ring.lamps
  for id in @symmetric.iter() {
    if ids.has(id) { total -= @ring.lamps - @weight(id) }
  }

  total
}

pub fn Necklaces.name(self, id: Size) -> Pattern {
  require id < @count

  name_at(@ring, @slot(id))
}

// Calls `visit` with the id and the name of each necklace in the range, in order.
pub inline fn Necklaces.each_in<E>(self, from: Size, to: Size, visit: fn(Size, Pattern) fails E) {
  require from < to <= @count

  first = @slot(from)
  var at = first >> 6, word = @names[at] & (u64.max_value() <<% (first & 63))
  for id in from..to {
    while word == 0 {
      at += 1
      word = @names[at]
    }

    visit(id, name_at(@ring, 64 * at + word.trailing_zeros()))
    word &= word - 1
  }
}

// Returns the id of the necklace that each one steps to.
pub fn Necklaces.successors(self) -> List<Id> {
  var next = List.filled(@count, Id(0))
  next.parallel_chunks(1 << 16, (first, edit part) => {
    @each_in(first, first + part.size, (id, name) => { part[id - first] = name })
    @step_to_ids(edit part)
  })

  next
}

// Returns the ids of the necklaces that follow this one, step by step.
pub fn Necklaces.path_after(self, id: Size, steps: Size) -> List<Id> {
  var path = List.filled(steps, u32(0)), now = @name(id)
  for edit pattern in path {
    pattern = now
    now = @ring.step(now)
  }

  @step_to_ids(edit path)
  path
}

// Replaces each pattern with the id of the necklace that it steps to.
simd fn Necklaces.step_to_ids(self, edit patterns: [u32]) {
  ring = @ring
  for at in 0..patterns.size by lanes {
    size = min(lanes, patterns.size - at)
    var rotated = [u32(0); lanes]
    rotated[..size].copy_from(patterns[at..at + size])
    for k in 0..lanes { rotated[k] = ring.step(rotated[k]) }

    var smallest = copy rotated
    for _ in 1..ring.lamps {
      for k in 0..lanes {
        rotated[k] = ring.rotate(rotated[k], 1)
        smallest[k] = min(smallest[k], rotated[k])
      }
    }

    patterns[at..at + size].copy_from(smallest[..size])
  }

  for edit name in patterns { name = @id_of(name) }
}

pub inline fn Necklaces.id_of(self, name: Pattern) -> Id {
  slot = slot_of(@ring, name)
  earlier = @names[slot >> 6] & ((u64(1) << (slot & 63)) - 1)
  @names_before[slot >> 6] + u32(earlier.count_ones())
}

fn Necklaces.slot(self, id: Size) -> Size {
  at = @names_before.partition_point(before => before <= id) - 1
  var word = @names[at]
  for _ in Int(@names_before[at])..id { word &= word - 1 }
  64 * at + word.trailing_zeros()
}

// Unless all of its lamps are alike, a name begins with a dark lamp and ends with a lit one.
// Leaving those two out makes the bitmap a quarter of the size.
inline fn slot_of(ring: Ring, name: Pattern) -> Size { min((Int(name) + 1) >> 1, last_slot(ring)) }

inline fn name_at(ring: Ring, slot: Size) -> Pattern {
  if slot == 0 { 0 } else if slot == last_slot(ring) { ring.all_lit() } else { u32(2 * slot - 1) }
}

inline fn last_slot(ring: Ring) -> Size { (ring.pattern_count() >> 2) + 1 }

// Visits the names in order, by the algorithm of Fredricksen, Kessler and Maiorana. To get the next
// candidate, light the last dark lamp, and repeat everything up to it to fill the ring. That's a
// name if the repeats come out even.
inline fn each_name(ring: Ring, visit: fn(Pattern, Bool)) {
  var candidate: Pattern = 0
  visit(candidate, ring.lamps > 1)
  while candidate != ring.all_lit() {
    candidate += 1
    unit = ring.lamps - candidate.trailing_zeros()
    var filled = unit
    while filled < ring.lamps {
      candidate |= candidate >> filled
      filled *= 2
    }

    if unit == ring.lamps or (2 * unit <= ring.lamps and ring.lamps % unit == 0) {
      visit(candidate, unit < ring.lamps)
    }
  }
}
