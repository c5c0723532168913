// Checks a report's rows against those that a plain version has worked out.
import ./model { smallest_rotation }
import ./printed { Row }
import ./program { check }

// A printed slowest start is rotated to reach the cycle that's drawn, and an expected one is the
// smallest of its rotations.
pub fn check_rows(arguments: Str, lamps: Int, rows: [Row], expected: [Row]) {
  check(arguments, "{expected.size} rows", rows.size == expected.size)
  for at, row in rows {
    unaimed = Row { ..row, slowest: row.slowest.map(start => smallest_rotation(lamps, start)) }
    check(arguments, "{expected[at]}", unaimed == expected[at])
  }
}
