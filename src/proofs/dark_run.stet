// Why no run of dark lamps is missed. None of this runs.
part of dark_run

import ../ring { is_lit }
import ../symmetry { rotation_moves_lamp, wrap }

proof fn finds_run(run: DarkRun, pattern: Pattern) {
  spec runs = run.shifts[1].lengthen(run.shifts[0].lengthen(runs_of_three(run.ring, pattern)))
  claim if has_dark_run(run.ring, pattern, run.length) { runs != 0 }

  prove every places in 0..run.ring.lamps {
    if pattern <= run.ring.all_lit()
        and run.ring.rotate(pattern, places) < 1 << (run.ring.lamps - run.length) {
      runs != 0
    }
  } by {
    finds_run_at(run, pattern, places)
  }
}

proof fn finds_run_at(run: DarkRun, pattern: Pattern, places: Int) {
  spec ring = run.ring

  require pattern <= ring.all_lit(),
    0 <= places < ring.lamps,
    ring.rotate(pattern, places) < 1 << (ring.lamps - run.length)

  claim run.shifts[1].lengthen(run.shifts[0].lengthen(runs_of_three(ring, pattern))) != 0

  // The run begins at this lamp, and four runs of three cover it.
  top = ring.lamps - 1 - places
  (first, second) = (min(run.length - 3, 3), max(run.length - 6, 0))
  threes = runs_of_three(ring, pattern)
  prove every offset in 0..run.length { not is_lit(pattern, wrap(ring, top - offset)) } by {
    rotation_moves_lamp(ring, pattern, places, ring.lamps - 1 - offset)
  }

  prove every offset in 0..run.length - 2 { is_lit(threes, wrap(ring, top - offset)) } by {
    prove not is_lit(pattern, wrap(ring, top - offset))
    prove not is_lit(pattern, wrap(ring, top - (offset + 1)))
    prove not is_lit(pattern, wrap(ring, top - (offset + 2)))
  }

  prove is_lit(threes, wrap(ring, top - 0)) and is_lit(threes, wrap(ring, top - first))
  prove is_lit(threes, wrap(ring, top - second))
    and is_lit(threes, wrap(ring, top - (second + first)))
  joins_runs(ring, run.shifts[1], second, run.shifts[0].lengthen(threes), top)
}

proof fn joins_runs(ring: Ring, shift: Shift, places: Int, runs: u32, lamp: Int) {
  require 0 <= places < ring.lamps, shift.is_by(ring, places), 0 <= lamp < ring.lamps
  require is_lit(runs, lamp), is_lit(runs, wrap(ring, lamp - places))
  claim is_lit(shift.lengthen(runs), lamp) by bits
}
