// Why twins have the same periods, beats and lead-ins, but not always the same dark starts. None of
// this runs.
part of twins

// Under the twin, a swapped start repeats itself after just the same steps, whether that's in place
// or rotated.
pub proof fn twins_repeat_alike(
  ring: Ring,
  swap: Swap,
  start: Pattern,
  swapped: Pattern,
  first: Int,
  second: Int,
) {
  require is_swapped(ring, swap, start, swapped)

  spec twin = twin_ring(ring, swap)
  spec a = after(ring, start, first)
  spec b = after(ring, start, second)
  spec twin_a = after(twin, swapped, first)
  spec twin_b = after(twin, swapped, second)
  claim (twin_b == twin_a) == (b == a)
  claim is_rotation(twin, twin_b, twin_a) == is_rotation(ring, b, a)

  swap_keeps_fate(ring, swap, start, swapped, first)
  swap_keeps_fate(ring, swap, start, swapped, second)  // It's still swapped at both times.
  swap_keeps_equal(ring, swap, a, twin_a, b, twin_b)
  swap_keeps_rotations(ring, swap, a, twin_a, b, twin_b)
}

// Under the twin, a swapped start is all dark just when the start itself is all dark, or all lit if
// the colors are swapped.
pub proof fn twins_go_dark(ring: Ring, swap: Swap, start: Pattern, swapped: Pattern, steps: Int) {
  require is_swapped(ring, swap, start, swapped)

  spec counterpart = if swap.colors { ring.all_lit() } else { all_dark }
  spec now = after(ring, start, steps)
  spec twin_now = after(twin_ring(ring, swap), swapped, steps)
  claim (twin_now == all_dark) == (now == counterpart)

  swap_keeps_fate(ring, swap, start, swapped, steps)
  swap_keeps_equal(ring, swap, now, twin_now, counterpart, all_dark)
}

spec fn twin_ring(ring: Ring, swap: Swap) -> Ring {
  Ring { rule: swap.of_rule(ring.rule), lamps: ring.lamps }
}

spec fn is_swapped(ring: Ring, swap: Swap, pattern: Pattern, swapped: Pattern) -> Bool {
  pattern <= ring.all_lit() and swapped <= ring.all_lit() and every lamp in 0..ring.lamps {
    is_lit(swapped, lamp) == (is_lit(pattern, facing(ring, swap, lamp)) != swap.colors)
  }
}

// The lamp that changes places with this one.
spec fn facing(ring: Ring, swap: Swap, lamp: Int) -> Int {
  if swap.sides { ring.lamps - 1 - lamp } else { lamp }
}

proof fn swap_keeps_fate(ring: Ring, swap: Swap, start: Pattern, swapped: Pattern, steps: Int) {
  require is_swapped(ring, swap, start, swapped)
  claim is_swapped(
    ring,
    swap,
    after(ring, start, steps),
    after(twin_ring(ring, swap), swapped, steps),
  )

  if steps > 0 {
    swap_keeps_fate(ring, swap, start, swapped, steps - 1)
    swap_keeps_step(
      ring,
      swap,
      after(ring, start, steps - 1),
      after(twin_ring(ring, swap), swapped, steps - 1),
    )
  }
}

proof fn swap_keeps_step(ring: Ring, swap: Swap, pattern: Pattern, swapped: Pattern) {
  require is_swapped(ring, swap, pattern, swapped)
  claim is_swapped(ring, swap, ring.step(pattern), twin_ring(ring, swap).step(swapped))

  prove every lamp in 0..ring.lamps {
    is_lit(twin_ring(ring, swap).step(swapped), lamp)
      == (is_lit(ring.step(pattern), facing(ring, swap, lamp)) != swap.colors)
  } by {
    swap_keeps_lamp(ring, swap, pattern, swapped, lamp)
  }
}

proof fn swap_keeps_lamp(ring: Ring, swap: Swap, pattern: Pattern, swapped: Pattern, lamp: Int) {
  require is_swapped(ring, swap, pattern, swapped), 0 <= lamp < ring.lamps
  claim is_lit_next(twin_ring(ring, swap), swapped, lamp)
    == (is_lit_next(ring, pattern, facing(ring, swap, lamp)) != swap.colors)

  left = is_lit(swapped, symmetry.wrap(ring, lamp + 1))
  right = is_lit(swapped, symmetry.wrap(ring, lamp - 1))
  swap_keeps_rule(ring.rule, swap, left, is_lit(swapped, lamp), right)
}

proof fn swap_keeps_rule(rule: u8, swap: Swap, left: Bool, middle: Bool, right: Bool) {
  spec was_left = (if swap.sides { right } else { left }) != swap.colors
  spec was_right = (if swap.sides { left } else { right }) != swap.colors
  claim lights(swap.of_rule(rule), left, middle, right)
    == (lights(rule, was_left, middle != swap.colors, was_right) != swap.colors) by bits
}

spec fn lights(rule: u8, left: Bool, middle: Bool, right: Bool) -> Bool {
  is_lit(u32(rule), 4 * Int(left) + 2 * Int(middle) + Int(right))
}

proof fn swap_keeps_equal(
  ring: Ring,
  swap: Swap,
  a: Pattern,
  twin_a: Pattern,
  b: Pattern,
  twin_b: Pattern,
) {
  require is_swapped(ring, swap, a, twin_a), is_swapped(ring, swap, b, twin_b)
  claim (twin_a == twin_b) == (a == b)

  if twin_a == twin_b {
    prove every lamp in 0..ring.lamps { is_lit(a, lamp) == is_lit(b, lamp) } by {
      prove is_lit(twin_a, facing(ring, swap, lamp)) == (is_lit(a, lamp) != swap.colors)
    }
  }
}

proof fn swap_keeps_rotations(
  ring: Ring,
  swap: Swap,
  a: Pattern,
  twin_a: Pattern,
  b: Pattern,
  twin_b: Pattern,
) {
  require is_swapped(ring, swap, a, twin_a), is_swapped(ring, swap, b, twin_b)
  claim is_rotation(ring, twin_b, twin_a) == is_rotation(ring, b, a)

  prove every places in 0..ring.lamps {
    if b == ring.rotate(a, places) { is_rotation(ring, twin_b, twin_a) }
  } by {
    swap_keeps_turn(ring, swap, a, twin_a, b, twin_b, places)
  }

  prove every places in 0..ring.lamps {
    if twin_b == ring.rotate(twin_a, places) { is_rotation(ring, b, a) }
  } by {
    swap_keeps_turn(ring, swap, a, twin_a, b, twin_b, swapped_turn(ring, swap, places))
  }
}

// In a mirror, the ring turns the other way.
spec fn swapped_turn(ring: Ring, swap: Swap, places: Int) -> Int {
  if swap.sides { symmetry.wrap(ring, -places) } else { places }
}

proof fn swap_keeps_turn(
  ring: Ring,
  swap: Swap,
  a: Pattern,
  twin_a: Pattern,
  b: Pattern,
  twin_b: Pattern,
  places: Int,
) {
  require is_swapped(ring, swap, a, twin_a),
    is_swapped(ring, swap, b, twin_b),
    0 <= places < ring.lamps

  spec turn = swapped_turn(ring, swap, places)
  claim (twin_b == ring.rotate(twin_a, turn)) == (b == ring.rotate(a, places))

  (moved, twin_moved) = (ring.rotate(a, places), ring.rotate(twin_a, turn))
  prove every lamp in 0..ring.lamps {
    is_lit(twin_moved, lamp) == (is_lit(moved, facing(ring, swap, lamp)) != swap.colors)
  } by {
    symmetry.rotation_moves_lamp(ring, twin_a, turn, lamp)

    // The facing lamp moves to match.
    symmetry.rotation_moves_lamp(ring, a, places, facing(ring, swap, lamp))
  }

  swap_keeps_equal(ring, swap, moved, twin_moved, b, twin_b)
}
