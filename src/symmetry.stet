// Proofs that a rule can't tell how the ring is turned. None of this runs.
import ./ring { Pattern, Ring, has_no_predecessor, is_lit, is_lit_next, max_lamps }

// Where a start is after some steps.
pub spec fn after(ring: Ring, start: Pattern, steps: Int) -> Pattern {
  claim if start <= ring.all_lit() { result <= ring.all_lit() }

  if steps <= 0 { start } else { ring.step(after(ring, start, steps - 1)) }
}

// Brings a place that's less than a turn outside the ring back into it.
pub spec fn wrap(ring: Ring, place: Int) -> Int {
  if place < 0 {
    place + ring.lamps
  } else if place < ring.lamps {
    place
  } else {
    place - ring.lamps
  }
}

// A pattern that's rotated by any number of places, even more than a whole turn.
pub spec fn turned(ring: Ring, pattern: Pattern, places: Int) -> Pattern {
  ring.rotate(pattern, max(places, 0) % ring.lamps)
}

pub spec fn is_rotation(ring: Ring, pattern: Pattern, of: Pattern) -> Bool {
  any places in 0..ring.lamps { pattern == ring.rotate(of, places) }
}

// The pattern is first itself again when it's rotated by this many places.
pub spec fn is_rotation_count(ring: Ring, pattern: Pattern, count: Int) -> Bool {
  1 <= count <= ring.lamps
    and (count == ring.lamps or ring.rotate(pattern, count) == pattern)
    and every places in 1..count { ring.rotate(pattern, places) != pattern }
}

// A rotated start goes through the same patterns, rotated. All the grouping rests on this.
pub proof fn rotation_keeps_fate(ring: Ring, start: Pattern, places: Int, steps: Int) {
  require start <= ring.all_lit(), 0 <= places < ring.lamps
  claim after(ring, ring.rotate(start, places), steps)
    == ring.rotate(after(ring, start, steps), places)

  if steps > 0 {
    rotation_keeps_fate(ring, start, places, steps - 1)
    rotation_keeps_step(ring, after(ring, start, steps - 1), places)
  }
}

pub proof fn rotation_keeps_predecessors(ring: Ring, pattern: Pattern, places: Int) {
  require pattern <= ring.all_lit(), 0 <= places < ring.lamps
  claim if has_no_predecessor(ring, ring.rotate(pattern, places)) {
    has_no_predecessor(ring, pattern)
  }

  prove every start: Pattern {
    if start <= ring.all_lit() {
      ring.step(ring.rotate(start, places)) == ring.rotate(ring.step(start), places)
    }
  } by {
    rotation_keeps_step(ring, start, places)
  }
}

pub proof fn steps_add(ring: Ring, start: Pattern, first: Int, second: Int) {
  require first >= 0, second >= 0
  claim after(ring, after(ring, start, first), second) == after(ring, start, first + second)

  if second > 0 { steps_add(ring, start, first, second - 1) }
}

pub proof fn rotations_add(ring: Ring, pattern: Pattern, first: Int, second: Int) {
  require pattern <= ring.all_lit(), 0 <= first < ring.lamps, 0 <= second < ring.lamps
  claim ring.rotate(ring.rotate(pattern, first), second)
    == ring.rotate(pattern, wrap(ring, first + second))

  once = ring.rotate(pattern, first)
  twice = ring.rotate(once, second)
  together = ring.rotate(pattern, wrap(ring, first + second))
  prove every lamp in 0..ring.lamps { is_lit(twice, lamp) == is_lit(together, lamp) } by {
    rotation_moves_lamp(ring, once, second, lamp)
  }
}

pub proof fn turns_add(ring: Ring, pattern: Pattern, first: Int, second: Int) {
  require pattern <= ring.all_lit(), first >= 0, second >= 0
  claim turned(ring, turned(ring, pattern, first), second) == turned(ring, pattern, first + second)

  prove (first + second) % ring.lamps == wrap(ring, first % ring.lamps + second % ring.lamps)

  rotations_add(ring, pattern, first % ring.lamps, second % ring.lamps)
}

// Two turns give the same pattern just if they differ by a multiple of its count of rotations.
pub proof fn same_turns(ring: Ring, pattern: Pattern, count: Int, first: Int, second: Int) {
  require pattern <= ring.all_lit(),
    is_rotation_count(ring, pattern, count),
    first >= 0,
    second >= 0
  claim (turned(ring, pattern, first) == turned(ring, pattern, second))
    == (first % count == second % count)

  turns_repeat(ring, pattern, count, first)
  (low, high) = (min(first % count, second % count), max(first % count, second % count))
  rotations_add(ring, pattern, low, wrap(ring, -low))
  rotations_add(ring, pattern, high, wrap(ring, -low))
  prove ring.rotate(pattern, 0) == pattern
}

proof fn turns_repeat(ring: Ring, pattern: Pattern, count: Int, places: Int) {
  require pattern <= ring.all_lit(), is_rotation_count(ring, pattern, count), places >= 0
  claim turned(ring, pattern, places) == turned(ring, pattern, places % count)
  decreases places

  if places >= count {
    turns_repeat(ring, pattern, count, places - count)
    turns_add(ring, pattern, count, places - count)
  }
}

// If two patterns can be rotated to the same one, each is a rotation of the other.
pub proof fn rotations_meet(ring: Ring, a: Pattern, a_places: Int, b: Pattern, b_places: Int) {
  require a <= ring.all_lit(),
    0 <= a_places < ring.lamps,
    b <= ring.all_lit(),
    0 <= b_places < ring.lamps
  claim if ring.rotate(a, a_places) == ring.rotate(b, b_places) {
    a == ring.rotate(b, wrap(ring, b_places - a_places)) and is_rotation(ring, a, b)
  }

  rotations_add(ring, a, a_places, wrap(ring, -a_places))
  rotations_add(ring, b, b_places, wrap(ring, -a_places))
  prove ring.rotate(a, 0) == a
}

// Rotating two patterns alike doesn't change whether one is a rotation of the other.
pub proof fn rotation_keeps_rotations(ring: Ring, a: Pattern, b: Pattern, places: Int) {
  require a <= ring.all_lit(), b <= ring.all_lit(), 0 <= places < ring.lamps
  claim is_rotation(ring, ring.rotate(a, places), ring.rotate(b, places)) == is_rotation(ring, a, b)

  prove every turn in 0..ring.lamps {
    (ring.rotate(a, places) == ring.rotate(ring.rotate(b, places), turn))
      == (a == ring.rotate(b, turn))
  } by {
    rotations_add(ring, b, places, turn)
    rotations_add(ring, b, turn, places)
    rotations_meet(ring, a, places, ring.rotate(b, turn), places)
  }
}

proof fn rotation_keeps_step(ring: Ring, pattern: Pattern, places: Int) {
  require pattern <= ring.all_lit(), 0 <= places < ring.lamps
  claim ring.step(ring.rotate(pattern, places)) == ring.rotate(ring.step(pattern), places)

  rotated_first = ring.step(ring.rotate(pattern, places))
  stepped_first = ring.rotate(ring.step(pattern), places)
  prove every lamp in 0..ring.lamps {
    is_lit(rotated_first, lamp) == is_lit(stepped_first, lamp)
  } by {
    rotation_keeps_rule(ring, pattern, places, lamp)
    rotation_moves_lamp(ring, ring.step(pattern), places, lamp)
  }

  same_lamps_are_equal(ring, rotated_first, stepped_first)
}

proof fn rotation_keeps_rule(ring: Ring, pattern: Pattern, places: Int, lamp: Int) {
  require pattern <= ring.all_lit(), 0 <= places < ring.lamps, 0 <= lamp < ring.lamps
  claim is_lit_next(ring, ring.rotate(pattern, places), lamp)
    == is_lit_next(ring, pattern, wrap(ring, lamp - places))

  // A lamp and both of its neighbors move together.
  rotation_moves_lamp(ring, pattern, places, lamp)
  rotation_moves_lamp(ring, pattern, places, wrap(ring, lamp + 1))
  rotation_moves_lamp(ring, pattern, places, wrap(ring, lamp - 1))
}

pub proof fn rotation_moves_lamp(ring: Ring, pattern: Pattern, places: Int, lamp: Int) {
  require pattern <= ring.all_lit(), 0 <= places < ring.lamps, 0 <= lamp < ring.lamps
  claim is_lit(ring.rotate(pattern, places), lamp)
    == is_lit(pattern, wrap(ring, lamp - places)) by bits
}

proof fn same_lamps_are_equal(ring: Ring, a: Pattern, b: Pattern) {
  require a <= ring.all_lit(), b <= ring.all_lit()
  require every lamp in 0..max_lamps {
    if lamp < ring.lamps { is_lit(a, lamp) == is_lit(b, lamp) }
  }

  claim a == b by bits
}
