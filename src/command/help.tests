// What the helps offer, and that a comparison offers just what works in one.
import server/scenarios { run_command }
import ../main { all_sorts, expect_refusal, with_tool }

test "the help shows how to compare, and then look into one rule" with scenarios {
  with_tool(() => {
    result = run_command("--help")
    expect result.exit_code == 0
    expect result.stdout.contains("fates compare 14\nfates 45 14 --sort beat\n")
    expect result.stdout.contains("--dark")
  })
}

test "a comparison's help leaves out what only one rule's report can do" with scenarios {
  with_tool(() => {
    help = run_command("compare --help")
    expect help.exit_code == 0 and help.stderr == ""
    expect help.stdout.starts_with("usage: fates compare [options] LAMPS\n")
    for words in ["--ungrouped", "period", "one rule"] { expect not help.stdout.contains(words) }
    for arguments in ["compare -h", "compare 8 --help", "--top 3 compare -h"] {
      expect run_command(arguments) == help
    }
  })
}

test "a comparison's help gives the same limits as the generated one" with scenarios {
  arguments = each("--help", "compare --help")
  with_tool(() => {
    help = run_command(arguments).stdout
    for limits in ["from 1 to 32\n", "(0 to 100000)\n", "(2 to 1000000000)\n"] {
      expect help.contains(limits)
    }
  })
}

// Returns the words of a help or an error, with any dashes that they have.
fn terms(text: Str) -> List<Text> {
  separators = ascii_set(" \n,.()")
  text.split_in(separators).map(term => "{term}")
}

fn options_in(help: Str) -> List<Text> {
  Set.of(terms(help).filter(term => term.starts_with("-"))).keys().sorted()
}

fn sorts_in(text: Str) -> List<Text> { all_sorts().filter(sort => terms(text).has(sort)) }

fn works_in_comparison(option: Str) -> Bool {
  run_command("compare 1 --rules 30 {option}").exit_code == 0
}

test "a comparison's help offers just the options that work in one" with scenarios {
  with_tool(() => {
    // This help is generated, so it has every option that's read. Each is tried alone, and with a
    // value of each kind.
    known = options_in(run_command("--help").stdout)
    working = known.filter(option => {
      ["", "2", "beat"].any(value => works_in_comparison("{option} {value}"))
    })

    expect options_in(run_command("compare --help").stdout) == working
    expect working == ["--all", "--dark", "--help", "--lively", "--rules", "--sort", "--top", "-h"]
  })
}

fn working_sorts() -> List<Text> {
  all_sorts().filter(sort => works_in_comparison("--sort {sort}"))
}

test "a comparison's help offers just the sorts that work in one" with scenarios {
  with_tool(() => {
    help = run_command("compare --help").stdout
    line = help.lines().first_where(line => line.starts_with("  --sort")) else panic("no --sort")
    expect sorts_in(line) == working_sorts()
    expect sorts_in(line) == ["lead-in", "beat", "lively"]
  })
}

test "a comparison that refuses a sort offers just the ones that work" with scenarios {
  with_tool(() => {
    working = working_sorts()
    for sort in all_sorts().filter(sort => not working.has(sort)) + ["dark"] {
      for arguments in ["compare 8 --sort {sort}", "--sort {sort} compare 8"] {
        expect_refusal(arguments, "--sort")
        expect sorts_in(run_command(arguments).stderr) == working
      }
    }
  })
}
