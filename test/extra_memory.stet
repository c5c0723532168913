// Holds the built program to the amounts that rule 7 in NOTES.md allows on top of four bits per
// pattern. They show most on rings of 19 to 26 lamps.
import exec
import ./support/peak { check_peak }

table Run    | extra_mib: Int {
  ten_rows   | 8
  all_rows   | 15
  comparison | 15
  more_rows  | 30
}

// On some of these rings, each of these rules comes near the most that a long listing uses.
const hungriest = [51, 71, 76, 170, 204, 205, 240]

fn main() {
  for lamps in 19..=26 {
    for rule in 0..256 { check_run("{rule} {lamps}", lamps, :ten_rows) }
    for rule in hungriest {
      ring = "{rule} {lamps}"
      check_run("{ring} --top 10 --ungrouped --sort beat --dark", lamps, :ten_rows)
      check_run("{ring} --all", lamps, :all_rows)
      check_run("{ring} --top 100000", lamps, :more_rows)
      check_run("{ring} --top 100000 --ungrouped --sort beat --dark", lamps, :more_rows)
    }

    check_run("compare {lamps}", lamps, :comparison)
    check_run("compare {lamps} --all --dark", lamps, :comparison)
  }

  check_run("240 24 --all --ungrouped --lively 2 --dark", 24, :all_rows)
}

// The amounts are for up to four cores, so the program gets no more, whatever this machine has.
fn check_run(arguments: Str, lamps: Int, run: Run) {
  four_cores = exec.Start { settings: [exec.EnvVar { name: "STET_CORES", value: "4" }] }
  check_peak(arguments, lamps, run.extra_mib, four_cores)
}
