// Lists the necklaces of a ring, many at a time. A necklace is a pattern together with all of its
// rotations, and is named by the smallest of them.
//
// A name is a head followed by a short tail, and a block is the names that share a head. A pattern
// is smaller than its other rotations just if each of its endings is larger than the beginning of
// the same length. The head settles that for the endings that begin in it, by a least tail, and
// its first few lamps settle it for the rest. So a block's names are the bits of a ready-made
// bitmap, from some point on.
import cpu/simd512
import ./batch { Batch }
import ./ring { Lamps, Pattern, Ring }
import ./vector { Mask, Vector, lanes }

const max_tail = 12

// A part is what one thread takes on at a time. It has at most 32,768 names.
const blocks_in_part = 16

pub type Names {
  pub readonly symmetric: List<Pattern>,  // the few names that repeat around the ring, in order
  pub readonly tail: Int where 0 <= it <= max_tail,  // how many lamps a tail has
  entries: List<Entry>,  // one for each block

  // For each beginning, the tails that may follow it. They're odd, and tail t is bit t / 2.
  bitmaps: List<Mask>,
}

pub type Block {
  pub readonly head: Pattern,
  lowest: Size,  // the first bit of the bitmap that's above the floor
  bitmap: [Mask],
}

data Entry {
  floor: Pattern,  // the head, repeated to fill the ring. The block's names are larger.
  bitmap: u32,     // where its bitmap begins
}

pub fn Names.new(ring: Ring) -> Names {
  tail = min(ring.lamps / 2, max_tail)
  var names = Names { symmetric: [], tail, entries: [], bitmaps: [] }
  var last_beginning: Pattern? = none, bitmap: u32 = 0
  each_head(ring, tail, (floor, unit) => {
    if ring.lamps % unit == 0 { names.symmetric.push(floor) }

    beginning = u32(Int(floor) >> (ring.lamps - tail))
    if last_beginning != beginning {
      (last_beginning, bitmap) = (beginning, u32(names.bitmaps.size))
      names.bitmaps.append(tails_after(beginning, tail))
    }

    names.entries.push(Entry { floor, bitmap })
  })

  names
}

pub fn Names.part_count(self) -> Size { @entries.size.ceil_div(blocks_in_part) }

// No name in the part is smaller than this, and every name in the parts before is.
pub fn Names.floor(self, part: Size) -> Pattern { @entries[part * blocks_in_part].floor }

// Visits the blocks of a part, in order. They leave out the symmetric names.
pub inline fn Names.each_block(self, part: Size, visit: fn(Block)) {
  for entry in @entries.chunk_up_to(part, blocks_in_part) {
    head = entry.floor >> @tail << @tail
    lowest = (Int(entry.floor - head) + 1) / 2
    bitmap = @bitmaps[entry.bitmap..entry.bitmap + ((1 << @tail) / 2).ceil_div(lanes)]
    if lowest < (1 << @tail) / 2 { visit(Block { head, lowest, bitmap }) }
  }
}

// Visits the vectors of consecutive odd patterns that may hold names. Each comes with its first
// pattern's place among the odd tails, and the lanes that do hold names.
pub inline fn Block.each_vector(self, visit: fn(Size, Vector, Mask)) {
  var in_range = u32.max_value() <<% (@lowest % lanes)
  for at in @lowest / lanes..@bitmap.size {
    var patterns: Vector = [0; lanes]
    first = @head | u32(2 * lanes * at + 1)
    for k in 0..lanes { patterns[k] = first | u32(2 * k) }
    visit(lanes * at, patterns, @bitmap[at] & in_range)
    in_range = u32.max_value()
  }
}

// Returns how many lanes its vectors have, at most.
pub inline fn Block.span(self) -> Size { lanes * @bitmap.size }

// Returns how many names a part has, apart from the symmetric ones.
pub simd fn Names.count_in(self, part: Size) -> Size {
  var count = 0
  @each_block(part, block => {
    words = block.bitmap[block.lowest / lanes..]
    count += (words[0] >> (block.lowest % lanes)).count_ones()
    for word in words[1..] { count += word.count_ones() }
  })

  count
}

// Returns the names of a part that are at least `from`, in order, apart from the symmetric ones.
pub simd fn Names.asymmetric_in(self, part: Size, from: Pattern) -> Batch {
  simd512.enable()
  var found = Batch.with_room(@count_in(part))
  @each_block(part, block => {
    block.each_vector((_, patterns, are_names) => {
      found.add(patterns, are_names & vector.lanes_where(k => patterns[k] >= from))
    })
  })

  found
}

// Returns the symmetric names that come among those of a part.
pub fn Names.symmetric_in(self, part: Size) -> [Pattern] {
  entries = @entries.chunk_up_to(part, blocks_in_part)
  from = @symmetric.partition_point(name => name < entries[0].floor)
  @symmetric[from..@symmetric.partition_point(name => name <= entries[entries.size - 1].floor)]
}

// Returns a bitmap of the odd tails whose endings are all larger than this beginning's beginnings.
fn tails_after(beginning: Pattern, tail: Int) -> List<Mask> {
  require 0 <= tail <= max_tail

  // Each lamp that's added in front doubles the tails, and then the smallest are ruled out.
  var bitmap: List<Mask> = [u32(tail > 0)]
  for length in 1..=tail {
    before = (1 << length) / 4
    if before < lanes { bitmap[0] |= bitmap[0] << before } else { bitmap.append(copy bitmap) }

    ruled_out = (Int(beginning >> (tail - length)) + 1) / 2
    bitmap[..ruled_out / lanes].fill(0)
    if edit bitmap.get(ruled_out / lanes) is some(word) {
      word &= u32.max_value() <<% (ruled_out % lanes)
    }
  }

  bitmap
}

// Visits the heads in order, by the algorithm of Fredricksen, Kessler and Maiorana. To get the next
// one, light the last dark lamp, and repeat the unit that ends there to fill the ring.
inline fn each_head(ring: Ring, tail: Int, visit: fn(Pattern, Lamps)) {
  require 0 <= tail < ring.lamps

  var floor: Pattern = 0
  visit(floor, 1)
  while floor != ring.all_lit() {
    floor = ((floor >> tail) + 1) << tail
    unit = ring.lamps - floor.trailing_zeros()
    var filled = unit
    while filled < ring.lamps {
      floor |= floor >> filled
      filled *= 2
    }

    visit(floor, unit)
  }
}
