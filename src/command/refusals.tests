// The command lines that are refused.
import server/scenarios { CommandResult, run_command }
import ../main { expect_refusal, with_tool }

test "a number that's out of range is refused" with scenarios {
  arguments =
    each("", "30", "256 8", "-1 8", "30 0", "30 33", "thirty 8", "30 8 8", "30 8 --top 100001")
  with_tool(() => {
    result = run_command(arguments)
    expect result.exit_code == 2 and result.stdout == "" and result.stderr.starts_with("fates: ")
  })
}

test "the bar goes from 2 to a billion" with scenarios {
  with_tool(() => {
    for bar in ["1", "0", "-2", "1000000001", "99999999999999999999", "2.5", "many", ""] {
      expect_refusal("30 8 --lively {bar}", "--lively")
    }

    expect run_command("30 8 --lively 1000000000").stdout
      .contains("End up lively    0 (0.00%), with a beat of 1,000,000,000 steps or more\n")
  })
}

test "--rules needs compare, and a list of nothing but rules" with scenarios {
  with_tool(() => {
    expect_refusal("30 8 --rules 30", "--rules")
    expect_refusal("compare 8 --rules", "--rules")
    expect_refusal("compare 8 --rules 30,256", "--rules")
    for list in ["", ",", "30,", ",30", "30,,45", "-1", "thirty", "30-45", "99999999999999999999"] {
      expect_refusal("compare 8 --rules={list}", "--rules")
    }
  })
}

test "--all isn't ranked, and says so" with scenarios {
  arguments = each("30 8 --all --top 3", "30 8 --all --sort period", "30 8 --all --sort beat")
  stderr = "fates: --all can't be used with --top or --sort (see --help)\n"
  with_tool(() => {
    expect run_command(arguments) == CommandResult { exit_code: 2, stderr }
  })
}

test "an option that doesn't fit the command is refused by its name" with scenarios {
  with_tool(() => {
    expect_refusal("30 8 --sort lively", "--sort")
    expect_refusal("compare 8 --sort starts", "--sort")
    expect_refusal("compare 8 --sort period", "--sort")
    expect_refusal("compare 8 --ungrouped", "--ungrouped")
    expect_refusal("compare 8 --all --top 3", "--all can't be used with --top")
    expect_refusal("compare 8 --top 100001", "--top")
    for bar in [1, 1_000_000_001] { expect_refusal("compare 8 --lively {bar}", "--lively") }
    for lamps in ["", "0", "33", "30 8"] { expect_refusal("compare {lamps}", "LAMPS") }
  })
}

test "--dark takes no value, is no sort, and lets nothing through that was refused" with scenarios {
  with_tool(() => {
    expect_refusal("30 8 --dark=1", "--dark")
    expect_refusal("30 8 --dark --sort dark", "--sort")
    expect_refusal("30 8 --dark --all --top 3", "--all")
    expect_refusal("30 8 --dark --rules 30", "--rules")
    expect_refusal("compare 8 --dark --sort dark", "--sort")
    expect_refusal("compare 8 --dark --ungrouped", "--ungrouped")
    expect_refusal("compare 8 --dark --all --top 3", "--all")
  })
}

test "of several mistakes, the same one is always reported" with scenarios {
  (arguments, message) = each(
    ("--all --top 3 --rules 30", "--all can't be used with --top or --sort"),
    ("30 8 --all --sort lively", "--all can't be used with --top or --sort"),
    ("30 --sort lively --rules 30", "too few arguments for RULE LAMPS: expected 2"),
    ("30 8 --sort lively --rules 30", "--sort lively needs compare"),
    ("30 8 --all --rules 30", "--rules needs compare"),
    (
      "compare 8 --sort starts --ungrouped",
      "--sort has to be lively, beat or lead-in with compare",
    ),
    ("compare 8 --ungrouped --all --top 3", "--ungrouped can't be used with compare"),
    ("compare 8 --all --top 3 --sort beat", "--all can't be used with --top"),
  )

  stderr = "fates: {message} (see --help)\n"
  with_tool(() => {
    expect run_command(arguments) == CommandResult { exit_code: 2, stderr }
  })
}
