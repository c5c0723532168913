// Sorts cycles into kinds by their beats. A start is of the same kind as the cycle that it reaches.
import ./cycle { Cycle }
import ./ring { Ring }
import ./symmetry { after, is_rotation }

// The shortest beat that counts as lively.
pub type Bar = Int where 2 <= it <= 1_000_000_000

pub const default_bar: Bar = 20

pub type Kind = frozen | sliding | brief | lively

pub inline fn Kind.of(cycle: Cycle, bar: Bar) -> Kind {
  if cycle.period == 1 { return :frozen }
  if cycle.beat == 1 { return :sliding }
  if cycle.beat < bar { :brief } else { :lively }
}

// What the kinds mean to someone who watches the lamps. Above all, a pattern isn't called lively if
// it's back before the bar, wherever on the ring that is.
pub proof fn kinds_are_as_they_look(ring: Ring, cycle: Cycle, bar: Bar) {
  require cycle.has_shortest_period(ring), cycle.has_shortest_beat(ring)

  spec pattern = cycle.pattern
  spec next = ring.step(pattern)
  claim (Kind.of(cycle, bar) == :frozen) == (next == pattern)
  claim (Kind.of(cycle, bar) == :sliding) == (next != pattern and is_rotation(ring, next, pattern))
  claim (Kind.of(cycle, bar) == :lively)
    == every steps in 1..bar { not is_rotation(ring, after(ring, pattern, steps), pattern) }

  prove after(ring, pattern, 1) == next and ring.rotate(pattern, 0) == pattern
}
