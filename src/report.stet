// Maps a ring, and puts what was found into words.
import io
import ./atlas { Atlas, Unreachable }
import ./ring { Ring }
import ./totals { Totals }

pub fn write(ring: Ring, add: fn([u8]) fails io.Error) {
  atlas = Atlas.new(ring)
  var totals = Totals {}
  atlas.each_group(group => totals.add(group))
  if totals.starts != ring.pattern_count() { panic("every pattern reaches exactly one cycle") }

  add(summary(ring, totals, atlas.unreachable))
}

fn summary(ring: Ring, totals: Totals, unreachable: Unreachable) -> Text {
  example = unreachable.smallest.map(pattern => ", such as {ring.draw(pattern)}") else ""
  slowest = totals.slowest.map(pattern => ", from {ring.draw(pattern)}") else ""
  """
    Rule {ring.rule} on a ring of {ring.lamps.with_noun("lamp", "lamps")}

    Patterns         {ring.pattern_count().with_commas()}
    On a cycle       {count_and_share(ring, totals.on_cycles)}
    Unreachable      {count_and_share(ring, unreachable.count)}{example}
    End up frozen    {count_and_share(ring, totals.freezing)}
    Cycles           {totals.cycles.with_commas()}, or {totals.groups.with_commas()} with rotations grouped
    Longest period   {steps(totals.longest_period)}
    Longest lead-in  {steps(totals.longest_lead_in)}{slowest}

    """
}

fn steps(count: Int) -> Text {
  "{count.with_commas()} {if count == 1 { "step" } else { "steps" }}"
}

fn count_and_share(ring: Ring, count: Int) -> Text {
  "{count.with_commas()} ({share(ring, count)})"
}

// Rounds down, so that 100.00% means every pattern. Likewise, 0.00% means none.
fn share(ring: Ring, count: Int) -> Text {
  hundredths = count * 10_000 / ring.pattern_count()
  if hundredths == 0 and count > 0 { return "<0.01%" }
  "{hundredths / 100}.{(hundredths % 100).zero_pad(2)}%"
}
