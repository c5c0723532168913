// Marks which necklaces have predecessors, in bitmaps that are worked out as they're needed.
import parallel
import cpu/simd512
import ./ancestry { Ancestry, Marks }
import ./batch { Batch }
import ./names { Names }
import ./predecessors { Counter }
import ./ring { Pattern, Ring, has_no_predecessor }
import ./vector { Mask }

pub type Census {
  pub readonly ring: Ring,
  pub readonly names: Names,
  pub readonly ancestry: Ancestry,
}
  claim @ancestry.ring == @ring

// The patterns that have no predecessor.
pub data Unreachable { count: Int, smallest: Pattern? }

// Which necklaces to list, by how many predecessors each of their patterns has.
pub table Selection | has_none: Bool | has_one: Bool | has_more: Bool {
  unreachable       | true           | false         | false
  reachable         | false          | true          | true
  chain_end         | true           | false         | true
}

// Returns the lanes that it selects. A junction is also marked as reached.
inline fn Selection.among(self, marks: Marks) -> Mask {
  reached = match (@has_one, @has_more) {
    (true, true) => marks.reached
    (true, false) => marks.reached & ~marks.junctions
    (false, true) => marks.junctions
    (false, false) => 0
  }

  if @has_none { reached | ~marks.reached } else { reached }
}

pub fn Census.new(ring: Ring) -> Census {
  claim result.ring == ring

  Census { ring, names: Names.new(ring), ancestry: Ancestry.new(ring) }
}

// Returns the wanted names in a part, with the symmetric ones last.
pub fn Census.names_in(self, part: Size, wanted: Selection) -> Batch {
  var found = @asymmetric_in(part, wanted)
  found.extend(@symmetric_in(part, wanted))
  found
}

pub fn Census.symmetric_in(self, part: Size, wanted: Selection) -> List<Pattern> {
  claim if wanted == :unreachable {
    every name in result { has_no_predecessor(@ring, name) }
  }

  @names.symmetric_in(part).filter(name => {
    if @ancestry.is_unreachable(name) { return wanted.has_none }
    if @ancestry.is_junction(name) { wanted.has_more } else { wanted.has_one }
  })
}

// Returns the reachable names in a part, apart from the symmetric ones, and how many predecessors
// each has.
pub simd fn Census.counted_in(self, part: Size, counter: Counter) -> (Batch, Batch) {
  simd512.enable()
  var names = Batch.with_room(0), counts = Batch.with_room(0)
  @names.each_block(part, block => {
    if @ancestry.family(block.head).is_unreachable() { return }
    head = counter.head(block.head)
    names.make_room(block.span())
    counts.make_room(block.span())
    block.each_vector((place, patterns, are_names) => {
      found = counter.counts(head, place)
      chosen = are_names & vector.lanes_where(k => found[k] != 0)
      names.add(patterns, chosen)
      counts.add(found, chosen)
    })
  })

  (names, counts)
}

pub fn Census.unreachable(self) -> Unreachable {
  claim if result.smallest is some(pattern) { has_no_predecessor(@ring, pattern) }

  counts = parallel.filled_by(@names.part_count(), part => @unreachable_in(part))
  first = counts.find_where(count => count > 0) else return Unreachable { count: 0, smallest: none }
  smallest = @names_in(first, :unreachable).items().min() else panic("the part has some")
  if not @ancestry.is_unreachable(smallest) { panic("an unreachable pattern has no predecessor") }
  Unreachable { count: counts.sum(), smallest }
}

// For speed, each arm is a copy of the loop with a constant selection. A copy that doesn't tell the
// junctions apart then doesn't work them out.
simd fn Census.asymmetric_in(self, part: Size, wanted: Selection) -> Batch {
  simd512.enable()
  match wanted {
    :unreachable => @select(part, :unreachable)
    :reachable => @select(part, :reachable)
    :chain_end => @select(part, :chain_end)
  }
}

inline fn Census.select(self, part: Size, wanted: Selection) -> Batch {
  var found = Batch.with_room(0)
  @names.each_block(part, block => {
    family = @ancestry.family(block.head)
    if family.is_unreachable() and not wanted.has_none { return }
    if family.is_one_to_one() and not wanted.has_one { return }
    found.make_room(block.span())
    block.each_vector((place, patterns, are_names) => {
      found.add(patterns, are_names & wanted.among(family.marks(place)))
    })
  })

  found
}

simd fn Census.unreachable_in(self, part: Size) -> Int {
  simd512.enable()
  var necklaces = 0
  @names.each_block(part, block => {
    family = @ancestry.family(block.head)
    if family.is_one_to_one() { return }
    block.each_vector((place, _, are_names) => {
      necklaces += (are_names & ~family.marks(place).reached).count_ones()
    })
  })

  necklaces * @ring.lamps
    + @symmetric_in(part, :unreachable).sum(name => Int(@ring.rotation_count(name)))
}
