// Checks what can be known about a ring that's too large for the model.
import ./printed { Row, Summary }
import ./program { check }

// Longer listings would take too long to read back.
const most_rows = 200_000

// Goes through every rule. Each runs on all cores, so they take turns.
pub fn check_every_rule(lamps: Int) {
  var shapes = List<Shape>()
  for rule in 0..256 {
    arguments = "{rule} {lamps}"
    report = program.report(arguments)
    (count, smallest) = unreachable(rule, lamps)
    check(arguments, "{count} unreachable patterns", report.summary.unreachable == count)
    check(arguments, "the smallest to be shown", report.summary.first_unreachable == smallest)
    if count <= (1 << lamps) / 16 and report.summary.groups <= most_rows {
      check_whole_search(rule, lamps, report.summary)
    }

    shapes.push(Shape.of(report.summary, report.rows))
  }

  // Twins have the same figures, but the program finds them by other names, waypoints and leaps.
  for rule, shape in shapes {
    for twin in [mirrored(rule), inverted(rule)] {
      check("{twin} {lamps}", "the figures of rule {rule}: {shape}", shapes[twin] == shape)
    }
  }
}

// Under a rule that loses few patterns, `--all` searches for the cycles a second time.
fn check_whole_search(rule: Int, lamps: Int, summary: Summary) {
  arguments = "{rule} {lamps} --all"
  rows = program.report(arguments).rows
  check(arguments, "{summary.groups} groups", rows.size == summary.groups)
  check(arguments, "each pattern to be counted once", rows.sum(row => row.starts) == 1 << lamps)
}

// A report's figures, without its patterns.
data Shape { summary: Summary, starts: List<Int> }

fn Shape.of(summary: Summary, rows: [Row]) -> Shape {
  Shape {
    summary: Summary { ..summary, first_unreachable: none, slowest: none },
    starts: rows.map(row => row.starts),
  }
}

// Swaps left and right.
fn mirrored(rule: Int) -> Int {
  List.filled_by(8, three => ((rule >> [0, 4, 2, 6, 1, 5, 3, 7][three]) & 1) << three).sum()
}

// Swaps lit and dark.
fn inverted(rule: Int) -> Int {
  List.filled_by(8, three => (1 - ((rule >> (7 - three)) & 1)) << three).sum()
}

// Words of lamps that can be told apart only by their number and the smallest of them.
data Words { count: Int, smallest: Int }

// Returns how many patterns are unreachable, and the smallest. It grows words a lamp at a time, and
// lumps together those whose predecessors can begin and end with the same pairs of lamps.
fn unreachable(rule: Int, lamps: Int) -> (Int, Int?) {
  var by_ends =
    Map.of_pairs([(List.filled_by(4, pair => (pair, pair)), Words { count: 1, smallest: 0 })])
  for _ in 0..lamps {
    var longer = Map<List<(Int, Int)>, Words>()
    for ends, words in by_ends {
      for lamp in 0..2 {
        word = 2 * words.smallest + lamp
        edit lumped =
          longer.get_or_insert(extended(rule, ends, lamp), Words { count: 0, smallest: word })
        lumped = Words { count: lumped.count + words.count, smallest: min(lumped.smallest, word) }
      }
    }

    by_ends = longer
  }

  // On a ring, a predecessor has to end with the pair that it began with.
  unclosed = by_ends.entry_list().filter(entry => entry.key.all(((first, last)) => first != last))
  (unclosed.sum(entry => entry.value.count), unclosed.map(entry => entry.value.smallest).min())
}

fn extended(rule: Int, ends: [(Int, Int)], lamp: Int) -> List<(Int, Int)> {
  var found = Set<(Int, Int)>()
  for (first, last) in ends {
    for three in [2 * last, 2 * last + 1] {
      if (rule >> three) & 1 == lamp { found.add((first, three % 4)) }
    }
  }

  found.keys().sorted()
}
