import ./plain

type WideEnough = Int where min_lamps <= it <= max_lamps

test "a pattern is a waypoint just if its name is below the limit" (
  lamps: WideEnough,
  run: Run,
  words: [u32; lanes],
) {
  ring = Ring { rule: 0, lamps }
  stations = Stations.new(ring, min(run, lamps), false)

  // Random lamps seldom make a long run, so each lane gets one of another length, somewhere.
  var patterns = words
  for k, edit pattern in patterns {
    pattern = ring.rotate((pattern & ring.all_lit()) >> (k / 2), k % lamps)
  }

  expect stations.waypoints(patterns) == vector.lanes_where(
    k => plain.rotations(lamps, patterns[k]).any(it => it < stations.waypoint_limit)
  )
}

test "no rule's screen lets a junction through" {
  set_time_limit(120s)
  lamps = each(3, 4, 7)
  for rule in 0..256 {
    ring = Ring { rule: u8(rule), lamps }
    (stations, ancestry) = (Stations.new(ring, 3, true), Ancestry.new(ring))
    expected = plain.predecessors(rule, lamps)
    for first in 0..1 << lamps by lanes {
      var patterns: Vector = [0; lanes]
      for k in 0..lanes { patterns[k] = u32((first + k) % (1 << lamps)) }
      expect junctions_among(ancestry, patterns, stations.suspects(patterns))
        == vector.lanes_where(k => expected[patterns[k]].size > 1)
    }
  }
}

test "the rules that make long chains have screens" {
  rule = each(30, 45, 106, 154)
  expect Stations.new(Ring { rule: u8(rule), lamps: 30 }, 12, true).screen is not none
}
