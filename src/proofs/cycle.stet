// Why a lap gives a cycle's period and its copies. None of this runs.
part of cycle

proof fn laps_make_cycle(ring: Ring, pattern: Pattern, rotations: Lamps, lap: Lap) {
  require pattern <= ring.all_lit(),
    is_rotation_count(ring, pattern, rotations),
    is_lap(ring, pattern, pattern, lap)
  claim if Cycle.of_lap(pattern, rotations, lap) returns cycle { cycle.is_measured(ring) }

  (copies, laps) = circuits[rotations - 1][lap.places]
  prove is_circuit(rotations, lap.places, copies, laps)
  if Cycle.of_lap(pattern, rotations, lap) returns cycle {
    circuit_gives_period(ring, cycle, rotations, lap, copies, laps)
    circuit_gives_copies(ring, cycle, rotations, lap, copies, laps)
  }
}

proof fn circuit_gives_period(
  ring: Ring,
  cycle: Cycle,
  rotations: Lamps,
  lap: Lap,
  copies: Lamps,
  laps: Lamps,
) {
  require cycle.pattern <= ring.all_lit(),
    is_rotation_count(ring, cycle.pattern, rotations),
    is_lap(ring, cycle.pattern, cycle.pattern, lap)
  require is_circuit(rotations, lap.places, copies, laps), cycle.period == lap.steps * laps
  claim cycle.has_shortest_period(ring)

  pattern = cycle.pattern
  prove ring.rotate(pattern, 0) == pattern
  meets_rotation(ring, pattern, rotations, lap, laps, 0, 0)
  prove every steps in 1..cycle.period { after(ring, pattern, steps) != pattern } by {
    quotient_bound(steps, lap.steps, laps)
    done = steps / lap.steps
    rest = steps % lap.steps
    prove steps == done * lap.steps + rest
    prove 0 <= done < laps and (rest != 0 or done != 0)
    circuit_turns(rotations, lap.places, copies, laps, done, 0)
    meets_rotation(ring, pattern, rotations, lap, done, rest, 0)
  }
}

proof fn circuit_gives_copies(
  ring: Ring,
  cycle: Cycle,
  rotations: Lamps,
  lap: Lap,
  copies: Lamps,
  laps: Lamps,
) {
  require cycle.pattern <= ring.all_lit(),
    is_rotation_count(ring, cycle.pattern, rotations),
    is_lap(ring, cycle.pattern, cycle.pattern, lap)
  require is_circuit(rotations, lap.places, copies, laps),
    cycle.period == lap.steps * laps,
    cycle.copies == copies
  claim cycle.has_its_copies(ring)

  pattern = cycle.pattern
  symmetry.same_turns(ring, pattern, rotations, ring.lamps, 0)
  prove ring.lamps % rotations == 0
  prove every turn in 0..ring.lamps {
    cycle.has(ring, ring.rotate(pattern, turn)) == (turn % cycle.copies == 0)
  } by {
    prove every steps in 0..cycle.period {
      if after(ring, pattern, steps) == ring.rotate(pattern, turn) { turn % cycle.copies == 0 }
    } by {
      done = steps / lap.steps
      rest = steps % lap.steps
      meets_rotation(ring, pattern, rotations, lap, done, rest, turn)
      circuit_turns(rotations, lap.places, copies, laps, done, turn)
    }

    prove every done in 0..laps {
      if turn_after(done, lap.places, rotations) == turn % rotations {
        cycle.has(ring, ring.rotate(pattern, turn))
      }
    } by {
      meets_rotation(ring, pattern, rotations, lap, done, 0, turn)
    }
  }
}

// A pattern meets one of its rotations only at the end of a lap, when the laps have turned it so
// far.
proof fn meets_rotation(
  ring: Ring,
  pattern: Pattern,
  rotations: Lamps,
  lap: Lap,
  laps: Int,
  rest: Int,
  turn: Int,
) {
  require pattern <= ring.all_lit(),
    is_rotation_count(ring, pattern, rotations),
    is_lap(ring, pattern, pattern, lap)
  require 0 <= laps <= max_lamps, 0 <= rest < lap.steps, 0 <= turn < ring.lamps
  claim (after(ring, pattern, laps * lap.steps + rest) == ring.rotate(pattern, turn))
    == (rest == 0 and turn_after(laps, lap.places, rotations) == turn % rotations)

  laps_repeat(ring, pattern, lap, laps)
  symmetry.steps_add(ring, pattern, laps * lap.steps, rest)
  symmetry.rotation_keeps_fate(ring, pattern, laps * lap.places % ring.lamps, rest)
  if rest == 0 {
    symmetry.same_turns(ring, pattern, rotations, laps * lap.places, turn)
  } else {
    symmetry.rotations_meet(
      ring,
      after(ring, pattern, rest),
      laps * lap.places % ring.lamps,
      pattern,
      turn,
    )
  }
}

proof fn laps_repeat(ring: Ring, pattern: Pattern, lap: Lap, laps: Int) {
  require pattern <= ring.all_lit(), is_lap(ring, pattern, pattern, lap), laps >= 0
  claim after(ring, pattern, laps * lap.steps) == turned(ring, pattern, laps * lap.places)

  if laps > 0 {
    laps_repeat(ring, pattern, lap, laps - 1)
    symmetry.steps_add(ring, pattern, (laps - 1) * lap.steps, lap.steps)
    symmetry.rotation_keeps_fate(ring, pattern, (laps - 1) * lap.places % ring.lamps, lap.steps)
    symmetry.turns_add(ring, pattern, lap.places, (laps - 1) * lap.places)
  } else {
    prove ring.rotate(pattern, 0) == pattern
  }
}

proof fn circuit_turns(
  rotations: Lamps,
  places: Places,
  copies: Lamps,
  laps: Lamps,
  done: Int,
  turn: Int,
) {
  require is_circuit(rotations, places, copies, laps), 0 <= done < laps, 0 <= turn < max_lamps
  claim if done > 0 { turn_after(done, places, rotations) != 0 }
  claim if turn_after(done, places, rotations) == turn % rotations { turn % copies == 0 }
}

// A rotated cycle has the same beat.
pub proof fn rotation_keeps_beat(ring: Ring, cycle: Cycle, places: Int) {
  require cycle.pattern <= ring.all_lit(), cycle.has_shortest_beat(ring), 0 <= places < ring.lamps

  spec moved = ring.rotate(cycle.pattern, places)
  claim Cycle { ..cycle, pattern: moved }.has_shortest_beat(ring)

  prove every steps in 1..cycle.beat + 1 {
    is_rotation(ring, after(ring, moved, steps), moved)
      == is_rotation(ring, after(ring, cycle.pattern, steps), cycle.pattern)
  } by {
    symmetry.rotation_keeps_fate(ring, cycle.pattern, places, steps)
    symmetry.rotation_keeps_rotations(
      ring,
      after(ring, cycle.pattern, steps),
      cycle.pattern,
      places,
    )
  }
}

// A rotated cycle has the same period, and the same patterns, rotated.
pub proof fn rotation_keeps_cycle(ring: Ring, cycle: Cycle, places: Int, pattern: Pattern) {
  require cycle.has_shortest_period(ring), 0 <= places < ring.lamps, pattern <= ring.all_lit()

  spec moved = Cycle {
    pattern: ring.rotate(cycle.pattern, places),
    period: cycle.period,
    beat: cycle.beat,
    copies: 1,
  }

  claim moved.has_shortest_period(ring)
  claim moved.has(ring, ring.rotate(pattern, places)) == cycle.has(ring, pattern)

  prove ring.rotate(cycle.pattern, 0) == cycle.pattern and ring.rotate(pattern, 0) == pattern
  prove every steps in 0..cycle.period + 1 {
    (after(ring, moved.pattern, steps) == moved.pattern)
        == (after(ring, cycle.pattern, steps) == cycle.pattern)
      and (after(ring, moved.pattern, steps) == ring.rotate(pattern, places))
        == (after(ring, cycle.pattern, steps) == pattern)
  } by {
    symmetry.rotation_keeps_fate(ring, cycle.pattern, places, steps)
    symmetry.rotations_meet(ring, after(ring, cycle.pattern, steps), places, cycle.pattern, places)
    symmetry.rotations_meet(ring, after(ring, cycle.pattern, steps), places, pattern, places)
  }
}

// What `aim` has seen shows that the start, turned back as far as it ends up turned, takes the
// lead-in.
proof fn aim_is_right(
  ring: Ring,
  cycle: Cycle,
  start: Pattern,
  lead_in: Int,
  back: Lap,
  onward: Lap,
) {
  spec before = after(ring, start, lead_in - 1)
  spec entry = after(ring, start, lead_in)
  spec places = (ring.lamps - onward.places) % ring.lamps

  require cycle.has_shortest_period(ring), start <= ring.all_lit(), lead_in >= 0
  require is_lap(ring, cycle.pattern, entry, back), is_lap(ring, before, cycle.pattern, onward)
  require lead_in == 0
    or after(ring, cycle.pattern, back.steps - 1) != ring.rotate(before, back.places)

  claim cycle.is_reached(ring, ring.rotate(start, places), lead_in)

  period = cycle.period
  aimed = ring.rotate(start, places)
  prove places == symmetry.wrap(ring, -onward.places)

  // The entry comes back, and leads to the cycle.
  keeps_returning(ring, cycle.pattern, period, back.steps)
  returns_rotated(ring, entry, period, back.places)
  distance = if lead_in == 0 { onward.steps } else { onward.steps - 1 }
  symmetry.steps_add(ring, before, 1, distance)
  symmetry.rotation_keeps_fate(ring, entry, places, distance)
  symmetry.rotations_add(ring, cycle.pattern, onward.places, places)
  prove ring.rotate(cycle.pattern, 0) == cycle.pattern
  is_on_cycle(ring, cycle, ring.rotate(entry, places), distance)

  // The pattern before doesn't come back, so nor does any earlier one.
  if lead_in > 0 {
    keeps_returning(ring, cycle.pattern, period, back.steps - 1)
    symmetry.rotation_keeps_fate(ring, before, back.places, 1)
    returns_by_one_way(
      ring,
      after(ring, cycle.pattern, back.steps - 1),
      ring.rotate(before, back.places),
      period,
    )
    returns_rotated(ring, before, period, back.places)
    returns_rotated(ring, before, period, places)
    symmetry.rotation_keeps_fate(ring, start, places, lead_in - 1)
    prove not comes_back(ring, after(ring, aimed, lead_in - 1), period)
    prove every steps in 0..lead_in { not cycle.has(ring, after(ring, aimed, steps)) } by {
      prove every on in 0..period { comes_back(ring, after(ring, cycle.pattern, on), period) } by {
        keeps_returning(ring, cycle.pattern, period, on)
      }

      keeps_returning(ring, after(ring, aimed, steps), period, lead_in - 1 - steps)
      symmetry.steps_add(ring, aimed, steps, lead_in - 1 - steps)
    }
  }
}

spec fn comes_back(ring: Ring, pattern: Pattern, period: Int) -> Bool {
  after(ring, pattern, period) == pattern
}

proof fn keeps_returning(ring: Ring, pattern: Pattern, period: Int, steps: Int) {
  require period >= 0, steps >= 0
  claim if comes_back(ring, pattern, period) {
    comes_back(ring, after(ring, pattern, steps), period)
  }

  symmetry.steps_add(ring, pattern, steps, period)
}

proof fn returns_rotated(ring: Ring, pattern: Pattern, period: Int, places: Int) {
  require pattern <= ring.all_lit(), 0 <= places < ring.lamps
  claim comes_back(ring, ring.rotate(pattern, places), period) == comes_back(ring, pattern, period)

  symmetry.rotation_keeps_fate(ring, pattern, places, period)
  symmetry.rotations_meet(ring, after(ring, pattern, period), places, pattern, places)
  prove ring.rotate(pattern, 0) == pattern
}

// Of the patterns that step to the same one, at most one is on a cycle.
proof fn returns_by_one_way(ring: Ring, a: Pattern, b: Pattern, period: Int) {
  require period >= 1, after(ring, a, 1) == after(ring, b, 1)
  claim if comes_back(ring, a, period) and comes_back(ring, b, period) { a == b }

  symmetry.steps_add(ring, a, 1, period - 1)
  symmetry.steps_add(ring, b, 1, period - 1)
}

// A pattern that comes back, and leads to a cycle, is on it.
proof fn is_on_cycle(ring: Ring, cycle: Cycle, pattern: Pattern, steps: Int) {
  require cycle.period >= 1, comes_back(ring, pattern, cycle.period)
  require steps >= 0, after(ring, pattern, steps) == cycle.pattern
  claim cycle.has(ring, pattern)
  decreases steps

  if steps > cycle.period {
    symmetry.steps_add(ring, pattern, cycle.period, steps - cycle.period)
    is_on_cycle(ring, cycle, pattern, steps - cycle.period)
  } else if steps > 0 {
    symmetry.steps_add(ring, pattern, steps, cycle.period - steps)
  }
}
