// Sets of necklaces, as bitmaps that have a slot for each name. Names are crowded into a few
// stretches of the patterns, so a bitmap has pages only where it has members.
import cpu/simd
import ./ring { Pattern, Ring }
import ./vector { Vector, lanes }

const word_bits = 5
const page_bits = 10
const words_in_page = 1 << (page_bits - word_bits)

// A set's members are numbered from 0, in the order of their names.
pub type Id = u32

pub type NameSet {
  ring: Ring,
  pages: List<u32>,  // where each page begins. Those with no members share the one at 0.
  words: List<Word>,
}

data Word { bits: u32 = 0, first_id: Id = 0 }

// A set that's complete, so that its members have their numbers.
pub type Numbered { pub readonly names: List<Pattern>, pub readonly set: NameSet }

pub fn NameSet.new(ring: Ring) -> NameSet {
  pages = List.filled(Int(last_slot(ring) >> page_bits) + 1, u32(0))
  NameSet { ring, pages, words: List.filled(words_in_page, Word {}) }
}

pub fn NameSet.add_all(edit self, names: [Pattern]) {
  for name in names {
    slot = slot_of(@ring, name)
    if @pages[slot >> page_bits] == 0 {
      @pages[slot >> page_bits] = u32(@words.size)
      @words.grow_by(words_in_page, Word {})
    }

    @words[@word_at(slot)].bits |= u32(1) << (slot & 31)
  }
}

// Returns 1 in each lane whose name isn't in the set, and 0 in the others.
pub inline fn NameSet.lacks(self, names: Vector) -> Vector {
  var lacking: Vector = [0; lanes]
  for k in 0..lanes {
    slot = slot_of(@ring, names[k])
    lacking[k] = (~@words[@word_at(slot)].bits >> (slot & 31)) & 1
  }

  lacking
}

pub fn Numbered.of(take set: NameSet) -> Numbered {
  var names = List<Pattern>()
  names.reserve_exact(set.words.sum(word => word.bits.count_ones()))
  for page, begins in set.pages {
    if begins == 0 { continue }
    for at in 0..words_in_page {
      edit word = set.words[begins + at]
      word.first_id = Id(names.size)
      first_slot = (page << page_bits) + (at << word_bits)
      vector.each_lane(word.bits, bit => names.push(name_at(set.ring, u32(first_slot + bit))))
    }
  }

  Numbered { names, set }
}

// A lane whose name isn't a member gets some number that's at most the count of members.
pub inline fn Numbered.ids(self, names: Vector) -> Vector {
  var ids: Vector = [0; lanes]
  for k in 0..lanes {
    slot = slot_of(@set.ring, names[k])
    word = @set.words[@set.word_at(slot)]
    ids[k] = word.first_id + u32((word.bits & ~(u32.max_value() <<% (slot & 31))).count_ones())
  }

  ids
}

// Returns for each member the id of the member that `target` leads to, in whatever rotation.
pub inline fn Numbered.ids_of(self, target: pure fn(Size) -> Pattern) -> List<Id> {
  var ids = List.filled(@names.size, Id(0))
  ids.parallel_chunks(1 << 14, (first, edit part) => {
    for at, edit id in part { id = target(first + at) }
    @replace_with_ids(edit part)
  })

  ids
}

simd fn Numbered.replace_with_ids(self, edit patterns: [u32]) {
  simd.enable_gathers()
  for at in 0..patterns.size by lanes {
    vector.store(@ids(vector.named(@set.ring, vector.load(patterns, at))), edit patterns, at)
  }
}

inline fn NameSet.word_at(self, slot: u32) -> u32 {
  @pages[slot >> page_bits] | ((slot >> word_bits) & (words_in_page - 1))
}

// Unless all of its lamps are alike, a name begins with a dark lamp and ends with a lit one.
// Leaving those two out makes for a quarter as many slots.
inline fn slot_of(ring: Ring, name: Pattern) -> u32 { min(name - (name >> 1), last_slot(ring)) }

inline fn name_at(ring: Ring, slot: u32) -> Pattern {
  if slot == 0 { 0 } else if slot == last_slot(ring) { ring.all_lit() } else { 2 * slot - 1 }
}

inline fn last_slot(ring: Ring) -> u32 { u32(ring.pattern_count() >> 2) + 1 }
