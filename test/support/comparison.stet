// Checks a comparison of all the rules against each one's own report, twins included.
import ./printed { Compared, Figures, Report }
import ./program { check }

pub fn check_comparison(lamps: Int) {
  reports = List.filled_by(256, rule => program.report("{rule} {lamps} --lively 20 --top 0 --dark"))
  for shows_dark in [false, true] { check_listing(lamps, reports, shows_dark) }
}

fn check_listing(lamps: Int, reports: [Report], shows_dark: Bool) {
  arguments = "compare {lamps} --all {if shows_dark { "--dark" } else { "" }}"
  comparison = program.comparison(arguments)
  check(arguments, "every rule", comparison.last_line == "Rules listed: 256 of 256")

  for row in comparison.rows {
    Compared { rules, figures, dark } = row
    Figures { lively, brief, sliding, frozen, .. } = figures
    check(arguments, "{figures} to add up", lively + brief + sliding + frozen == 1 << lamps)
    check(arguments, "a dark count just with --dark", (dark is not none) == shows_dark)
    for rule in rules {
      own = reports[rule]
      check(arguments, "{own.figures()} for rule {rule}", figures == own.figures())
      if shows_dark {
        check(arguments, "rule {rule}'s own dark count", dark == own.dark)
      }
    }
  }

  listed = comparison.rows.flat_map(row => row.rules)
  check(arguments, "each rule once", listed.sorted() == List.filled_by(256, rule => rule))
}
