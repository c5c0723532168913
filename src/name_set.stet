// Sets of necklaces, as bitmaps that have a slot for each name. Names are crowded into a few
// stretches of the patterns, so a bitmap has pages only where it has members.
import cpu/simd
import ./batch { Batch }
import ./ring { Pattern, Ring }
import ./vector { Mask, Vector, lanes }

// How many names ahead a word is fetched.
const lookahead = 32

// A page has 2^10 slots, and two words for every 32 of them.
const page_bits = 10
const page_size = 2 * (1 << page_bits) / 32

// A set's members are numbered from 0, in the order of their names.
pub type Id = u32

pub type NameSet {
  ring: Ring,
  pages: List<u32>,  // where each page begins. Those with no members share the one at 0.
  words: List<u32>,  // in pairs: the bits of 32 slots, and then the id of their first member
}

// A set that's complete, so that its members have their numbers.
pub type Numbered { pub readonly set: NameSet }

pub fn NameSet.new(ring: Ring) -> NameSet {
  pages = List.filled(Int(last_slot(ring) >> page_bits) + 1, u32(0))
  NameSet { ring, pages, words: List.filled(page_size, 0) }
}

pub fn NameSet.add_all(edit self, names: [Pattern]) {
  for at, name in names {
    if names.get(at + lookahead) is some(later) { @words.prefetch(@place(slot_of(@ring, later))) }
    slot = slot_of(@ring, name)
    if @pages[slot >> page_bits] == 0 {
      @pages[slot >> page_bits] = u32(@words.size)
      @words.grow_by(page_size, 0)
    }

    @words[@place(slot)] |= u32(1) << (slot & 31)
  }
}

// Returns the lanes whose names are in the set.
pub inline fn NameSet.has(self, names: Vector) -> Mask {
  slots = @slots(names)
  marked_lanes(@gather(@places(slots), 0), slots)
}

// Returns the members' names too, in order.
pub simd fn Numbered.of(take set: NameSet) -> (Numbered, List<Pattern>) {
  var count = 0
  for word in set.words { count += word.count_ones() }

  var names = Batch.with_room(count)
  for page, begins in set.pages {
    if begins == 0 { continue }
    edit words = set.words[begins..begins + page_size]
    for at in 0..page_size by 2 {
      first_slot = u32((page << page_bits) + 16 * at)
      var candidates: Vector = [0; lanes]
      for k in 0..lanes { candidates[k] = name_at(set.ring, first_slot | u32(k)) }
      words[at + 1] = Id(names.size)
      names.add(candidates, words[at])
    }
  }

  (Numbered { set }, names.into_list())
}

// Replaces each name with its id. They all have to be members.
pub simd fn Numbered.replace_with_ids(self, edit names: Batch) {
  simd.enable_gathers()
  for at in 0..names.size by lanes {
    slots = @set.slots(names.vector(at))
    places = @set.places(slots)
    bits = @set.gather(places, 0)
    in_use = names.in_use(at)
    if in_use & ~marked_lanes(bits, slots) != 0 { panic("a name that's numbered is a member") }

    var ids = @set.gather(places, 1)
    for k in 0..lanes {
      ids[k] += u32((bits[k] & ~(u32.max_value() <<% (slots[k] & 31))).count_ones())
    }

    // The spare lanes get an id too, so that it's safe to look them up.
    for k in 0..lanes {
      ids[k] = if (in_use >> k) & 1 == 1 { ids[k] } else { 0 }
    }

    names.set(at, ids)
  }
}

// Returns the names of the members with these ids, which have to be in order.
pub fn Numbered.names_of(self, ids: [Id]) -> List<Pattern> {
  var names = List<Pattern>()
  names.reserve_exact(ids.size)
  for page, begins in @set.pages {
    if begins == 0 { continue }
    for at in 0..page_size by 2 {
      var bits = @set.words[begins + at], id = Int(@set.words[begins + at + 1])
      while ids.get(names.size) is some(wanted) and wanted < id + bits.count_ones() {
        for _ in id..wanted { bits &= bits - 1 }
        id = wanted
        names.push(name_at(@set.ring, u32((page << page_bits) + 16 * at + bits.trailing_zeros())))
      }

      if names.size == ids.size { return names }
    }
  }

  names
}

inline fn NameSet.slots(self, names: Vector) -> Vector {
  var slots: Vector = [0; lanes]
  for k in 0..lanes { slots[k] = slot_of(@ring, names[k]) }
  slots
}

inline fn NameSet.place(self, slot: u32) -> u32 { @pages[slot >> page_bits] | place_in_page(slot) }

inline fn NameSet.places(self, slots: Vector) -> Vector {
  var places: Vector = [0; lanes]
  for k in 0..lanes { places[k] = @pages[slots[k] >> page_bits] }
  for k in 0..lanes { places[k] |= place_in_page(slots[k]) }
  places
}

inline fn NameSet.gather(self, places: Vector, offset: u32) -> Vector {
  var words: Vector = [0; lanes]
  for k in 0..lanes { words[k] = @words[places[k] | offset] }
  words
}

// Returns the lanes whose slots are marked, given the word that each slot is in.
inline fn marked_lanes(words: Vector, slots: Vector) -> Mask {
  vector.lanes_where(k => (words[k] >> (slots[k] & 31)) & 1 != 0)
}

inline fn place_in_page(slot: u32) -> u32 { 2 * ((slot & ((1 << page_bits) - 1)) >> 5) }

// Unless all of its lamps are alike, a name begins with a dark lamp and ends with a lit one.
// Leaving those two out makes for a quarter as many slots.
inline fn slot_of(ring: Ring, name: Pattern) -> u32 { min(name - (name >> 1), last_slot(ring)) }

inline fn name_at(ring: Ring, slot: u32) -> Pattern {
  if slot == last_slot(ring) { ring.all_lit() } else { max(2 * slot, 1) - 1 }
}

inline fn last_slot(ring: Ring) -> u32 { u32(ring.pattern_count() >> 2) + 1 }
