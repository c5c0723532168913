// Marks which necklaces have predecessors, in bitmaps that are worked out as they're needed.
import parallel
import cpu/simd512
import ./ancestry { Ancestry }
import ./group { Unreachable }
import ./names { Names }
import ./ring { Pattern, Ring }

pub data Census { ring: Ring, names: Names, ancestry: Ancestry }

// Kinds of necklace, by how many predecessors each of their patterns has.
pub table Kind | has_none: Bool | has_one: Bool | has_more: Bool {
  any_kind     | true           | true          | true
  unreachable  | true           | false         | false
  reachable    | false          | true          | true
  chain_end    | true           | false         | true
}

pub fn Census.new(ring: Ring) -> Census {
  Census { ring, names: Names.new(ring), ancestry: Ancestry.new(ring) }
}

// Returns the names of this kind in a part, in order, apart from the symmetric ones.
pub simd fn Census.asymmetric_in(self, part: Size, kind: Kind) -> List<Pattern> {
  simd512.enable()
  (if_none, if_one, if_more) =
    (every_lane(kind.has_none), every_lane(kind.has_one), every_lane(kind.has_more))
  @names.select(part, first => {
    marks = @ancestry.marks_from(first)
    (~marks.reached & if_none)
      | (marks.reached & ~marks.junctions & if_one)
      | (marks.junctions & if_more)
  })
}

pub fn Census.symmetric_in(self, part: Size, kind: Kind) -> List<Pattern> {
  @names.symmetric_in(part).filter(name => match @ancestry.count(name) {
    0 => kind.has_none
    1 => kind.has_one
    else => kind.has_more
  })
}

// Returns the names of this kind in a part, with the symmetric ones last.
pub fn Census.all_in(self, part: Size, kind: Kind) -> List<Pattern> {
  var found = @asymmetric_in(part, kind)
  found.append(@symmetric_in(part, kind))
  found
}

pub fn Census.unreachable(self) -> Unreachable {
  counts = parallel.filled_by(@names.part_count(), part => @unreachable_in(part))
  first = counts.find_where(count => count > 0) else return Unreachable { count: 0, smallest: none }
  Unreachable { count: counts.sum(), smallest: @all_in(first, :unreachable).min() }
}

simd fn Census.unreachable_in(self, part: Size) -> Int {
  simd512.enable()
  var necklaces = 0
  @names.each_vector(part, (first, are_names) => {
    necklaces += (are_names & ~@ancestry.marks_from(first).reached).count_ones()
  })

  necklaces * @ring.lamps
    + @symmetric_in(part, :unreachable).sum(name => Int(@ring.rotation_count(name)))
}

inline fn every_lane(is_set: Bool) -> u32 {
  if is_set { u32.max_value() } else { 0 }
}
