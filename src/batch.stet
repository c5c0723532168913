// A list of words with a vector to spare at its end, so that loops needn't treat the last few
// apart.
import cpu/filters
import ./ring { Ring }
import ./vector { Mask, Vector, lanes }

const half = lanes / 2

// The spare slots hold 0, or words that were written earlier.
pub type Batch { pub readonly size: Size, slots: List<u32> }
  claim @size <= @slots.size

pub fn Batch.with_room(room: Size) -> Batch {
  Batch { size: 0, slots: List.filled(room + lanes, 0) }
}

pub fn Batch.of(items: [u32]) -> Batch {
  var batch = Batch.with_room(items.size)
  batch.extend(items)
  batch
}

pub inline fn Batch.items(self) -> [u32] { @slots[..@size] }

pub fn Batch.into_list(take self) -> List<u32> {
  var items = take @slots
  items.truncate(@size)
  items
}

pub fn Batch.extend(edit self, items: [u32]) {
  @make_room(items.size)
  @slots[@size..@size + items.size].copy_from(items)
  @size += items.size
}

pub inline fn Batch.vector(self, at: Size) -> Vector { vector.load(@slots, at) }

pub inline fn Batch.gather(self, places: Vector) -> Vector { vector.gathered(@slots, places) }

pub inline fn Batch.set(edit self, at: Size, words: Vector) {
  claim @size == old @size
  claim every i, item in @items() {
    item == if at <= i < at + lanes { words[i - at] } else { (old self).items()[i] }
  }

  edit slots = @slots[at..at + lanes]
  for k in 0..lanes { slots[k] = words[k] }
}

// Returns which lanes of the vector at `at` hold items.
pub inline fn Batch.in_use(self, at: Size) -> Mask { vector.first_lanes(@size - at) }

pub inline fn Batch.make_room(edit self, more: Size) { @slots.grow_to(@size + more + lanes, 0) }

// Adds the chosen lanes, for which there has to be room.
pub inline fn Batch.add(edit self, words: Vector, chosen: Mask) {
  var low = [u32(0); half], high = [u32(0); half]
  for k in 0..half { low[k] = words[k] }
  for k in 0..half { high[k] = words[half + k] }
  middle = filters.append_selected_u32(low, chosen & 0xffff, edit @slots, @size)
  @size = filters.append_selected_u32(high, chosen >> half, edit @slots, middle)
}

// Empties the batch but keeps its slots, so they can be read while the first are written again.
pub inline fn Batch.rewind(edit self) -> ignorable Size { replace(edit @size, 0) }

// Replaces each pattern with its smallest rotation.
pub simd fn Batch.replace_with_names(edit self, ring: Ring) {
  for at in 0..@size by lanes { @set(at, vector.named(ring, @vector(at))) }
}

// Returns how many places each pattern has to be rotated to give the target at the same position.
pub simd fn Batch.places_to(self, ring: Ring, targets: Batch) -> Batch {
  require targets.size == @size

  var found = Batch { size: @size, slots: List.filled(@size + lanes, 0) }, guess = 0
  for at in 0..@size by lanes {
    (patterns, wanted) = (@vector(at), targets.vector(at))

    // Under many rules, they're all the same.
    if vector.lanes_where(k => ring.rotate(patterns[k], guess) != wanted[k]) & @in_use(at) == 0 {
      found.set(at, [u32(guess); lanes])
    } else {
      found.set(at, vector.places_between(ring, patterns, wanted))
      guess = found.slots[at]
    }
  }

  found
}
