// A plain version for rings that are too large to keep every pattern's fate. It follows one pattern
// of each set of rotations, which src/symmetry.stet proves is enough, and calls none of the
// program's code.
import cores
import ./beats { ranked_by_beat, summary_of_beats, with_beats }
import ./model { rotated, smallest_rotation, step }
import ./printed { Row, Summary }
import ./program { check }
import ./rows { check_rows }

// The smallest pattern of each set, in order, and where each stretch of patterns begins among them.
type Necklaces { lamps: Int, names: List<u32> = [], firsts: List<u32> = [] }

const stretch = 64

// `group` is a position in the rows.
data Fate { group: u32, lead_in: u32 }

const unseen = u32.max_value()
const on_trail = unseen - 1

const top = 10_000

pub fn check_against_necklaces(rules: [Int], lamps: Int) {
  all = Necklaces.new(lamps)
  _ = cores.map(rules, rule => {
    check_rule(all, rule)
    true
  })
}

// Checks the program's summary and its leading rows. The unreachable patterns are left to
// test/support/full_size.stet.
fn check_rule(all: Necklaces, rule: Int) {
  lamps = all.lamps
  rows = groups(all, rule)
  arguments = "{rule} {lamps} --top {top}"
  report = program.report(arguments)

  slowest = rows.min_by(row => -row.lead_in) else panic("there's a cycle")
  summary = Summary {
    ..report.summary,
    on_cycles: rows.sum(row => row.period * row.cycles),
    frozen: rows.sum(row => if row.period == 1 { row.starts } else { 0 }),
    cycles: rows.sum(row => row.cycles),
    groups: rows.size,
    longest_period: rows.map(row => row.period).max() else panic("there's a cycle"),
    longest_lead_in: slowest.lead_in,
    slowest: slowest.slowest,
  }

  check(arguments, "{summary}", report.summary == summary)
  check_rows(arguments, lamps, report.rows, rows.sorted_by(row => -row.starts).first_items(top))

  timed = with_beats(rule, lamps, rows)
  beats = summary_of_beats(timed, 20)
  dark = rows.sum(row => if row.period == 1 and row.on == 0 { row.starts } else { 0 })
  by_beat = "{arguments} --sort beat --dark"
  beat_report = program.report(by_beat)
  check(by_beat, "{summary}", beat_report.summary == summary)
  check(by_beat, "{beats}", beat_report.beats == beats)
  check(by_beat, "{dark} dark starts", beat_report.dark == dark)
  check_rows(by_beat, lamps, beat_report.rows, ranked_by_beat(timed).first_items(top))
}

// Returns a row for each group, in order. Its slowest start is the smallest of any copy's.
fn groups(all: Necklaces, rule: Int) -> List<Row> {
  lamps = all.lamps
  next = all.names.map(name => all.number_of(step(rule, lamps, name)))
  var fates = List.filled(next.size, Fate { group: unseen, lead_in: 0 })
  var rows = List<Row>(), trail = List<u32>()
  for start, name in all.names {
    var now = u32(start)
    while fates[now].group == unseen {
      fates[now].group = on_trail
      trail.push(now)
      now = next[now]
    }

    if fates[now].group == on_trail {
      cycle = trail.split_off(trail.find(now) else panic("it's on the trail"))
      for number in cycle { fates[number] = Fate { group: u32(rows.size), lead_in: 0 } }
      smallest = all.names[cycle.min() else panic("it has a necklace")]
      rows.push(empty_row(rule, lamps, smallest, cycle.size))
    }

    var fate = fates[now]
    while trail.pop() is some(number) {
      fate.lead_in += 1
      fates[number] = fate
    }

    edit row = rows[fate.group]
    row.starts += rotation_count(lamps, name)
    row.starts_each = row.starts / row.cycles
    if fate.lead_in > row.lead_in { (row.lead_in, row.slowest) = (fate.lead_in, Int(name)) }
  }

  rows.sorted_by(row => row.on)
}

// The group has every rotation of the necklaces on its cycle, and each copy a period's worth.
fn empty_row(rule: Int, lamps: Int, on: Int, necklace_count: Int) -> Row {
  var period = 1, now = step(rule, lamps, on)
  while now != on { (period, now) = (period + 1, step(rule, lamps, now)) }

  cycles = necklace_count * rotation_count(lamps, on) / period
  Row { starts: 0, cycles, starts_each: 0, period, lead_in: 0, on, slowest: none }
}

fn Necklaces.new(lamps: Int) -> Necklaces {
  var all = Necklaces { lamps }
  for pattern in 0..1 << lamps {
    if pattern % stretch == 0 { all.firsts.push(u32(all.names.size)) }
    if every places in 1..lamps { rotated(lamps, pattern, places) >= pattern } {
      all.names.push(u32(pattern))
    }
  }

  all
}

fn Necklaces.number_of(self, pattern: Int) -> u32 {
  name = smallest_rotation(@lamps, pattern)
  var number = @firsts[name / stretch]
  while @names[number] != name { number += 1 }
  number
}

fn rotation_count(lamps: Int, pattern: Int) -> Int {
  for places in 1..lamps {
    if rotated(lamps, pattern, places) == pattern { return places }
  }

  lamps
}
