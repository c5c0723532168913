// Checks a comparison of all the rules against each one's own report, twins included.
import ./printed { Printed, check, number }

// The numbers of a row, in its order.
data Figures { lively: Int, brief: Int, sliding: Int, frozen: Int, beat: Int, lead_in: Int }

pub fn check_comparison(lamps: Int) {
  reports = List.filled_by(256, rule => printed.run("{rule} {lamps} --lively 20 --top 0 --dark"))
  for shows_dark in [false, true] { check_rows(lamps, reports, shows_dark) }
}

fn check_rows(lamps: Int, reports: [Printed], shows_dark: Bool) {
  arguments = "compare {lamps} --all {if shows_dark { "--dark" } else { "" }}"
  output = printed.output(arguments)
  lines = output.lines()
  check(arguments, "every rule", lines[lines.size - 1] == "Rules listed: 256 of 256")

  var listed = List<Int>()
  for line in lines[4..lines.size - 2] {
    var words = line.words().list().filter(word => word != "-")
    dark: Int? = if shows_dark { number(words.remove(6)) } else { none }
    [lively, brief, sliding, frozen, beat, lead_in] =
      words[2..8].map(word => number(word)) else panic("it has six numbers")
    figures = Figures { lively, brief, sliding, frozen, beat, lead_in }
    check(arguments, "{figures} to add up", lively + brief + sliding + frozen == 1 << lamps)

    for word in [words[0]] + words[8..] {
      report = reports[number(word)]
      own = figures_of(report)
      check(arguments, "{own} for rule {word}", figures == own)
      if shows_dark {
        check(arguments, "rule {word}'s own dark count", dark == report.dark)
      }

      listed.push(number(word))
    }
  }

  check(arguments, "each rule once", listed.sorted() == List.filled_by(256, rule => rule))
}

fn figures_of(report: Printed) -> Figures {
  beats = report.beats else panic("--lively shows beats")
  Figures {
    lively: beats.lively,
    brief: beats.brief,
    sliding: beats.sliding,
    frozen: report.summary.freezing,
    beat: beats.longest,
    lead_in: report.summary.longest_lead_in,
  }
}
