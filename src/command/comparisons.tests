// Whole comparisons, to the letter.
import server/scenarios { CommandResult, run_command }
import ../main { with_tool }

test "compare ranks all the rules, and lists ten rows" with scenarios {
  set_time_limit(120s)
  stdout = """
    256 rules on a ring of 14 lamps, with 16,384 patterns
    Lively means a beat of 20 steps or more

    rule   share  lively   brief  sliding  frozen  longest beat  longest lead-in  twins
      45  98.69%  16,170     214        0       0           267              312  75 89 101
     106  91.17%  14,938     602      842       2            64              153  120 169 225
      30  84.33%  13,818   2,548       14       4           102              127  86 135 149
       3   0.00%       0  16,356       28       0             2                1  17 63 119
     105   0.00%       0  16,354       30       0            14                0  -
      25   0.00%       0  16,349       35       0             3               17  61 67 103
      41   0.00%       0  16,333       51       0             7               31  97 107 121
      62   0.00%       0  16,331        0      53             3               21  118 131 145
      26   0.00%       0  16,324       56       4             8               11  82 167 181
      60   0.00%       0  16,324       56       4            14                2  102 153 195

    Rules listed: 37 of 256

    """
  with_tool(() => { expect run_command("compare 14") == CommandResult { stdout } })
}

test "--all is still ranked in a comparison, and may be sorted" with scenarios {
  stdout = """
    8 rules on a ring of 10 lamps, with 1,024 patterns
    Lively means a beat of 5 steps or more

    rule   share  lively  brief  sliding  frozen  longest beat  longest lead-in  twins
      45  96.67%     990     34        0       0            43               16  -
     110  74.21%     760    130        0     134             5                9  137
     184   0.00%       0      0    1,022       2             1                4  -
       0   0.00%       0      0        0   1,024             1                1  -
      51   0.00%       0    992       32       0             2                0  -
     170   0.00%       0      0    1,022       2             1                0  -
     204   0.00%       0      0        0   1,024             1                0  -

    Rules listed: 8 of 8

    """
  with_tool(() => {
    expect run_command(
      "compare 10 --rules 0,204,170,51,110,137,184,45 --all --sort lead-in --lively 5"
    ) == CommandResult { stdout }
  })
}

test "a comparison with no rows is only as wide as its headings" with scenarios {
  stdout = """
    256 rules on a ring of 1 lamp, with 2 patterns
    Lively means a beat of 1,000 steps or more

    rule  share  lively  brief  sliding  frozen  longest beat  longest lead-in  twins

    Rules listed: 0 of 256

    """
  with_tool(() => {
    expect run_command("--top 0 compare 1 --lively 1000") == CommandResult { stdout }
  })
}

test "the last list of rules counts, whatever its order and repeats" with scenarios {
  stdout = """
    3 rules on a ring of 9 lamps, with 512 patterns
    Lively means a beat of 20 steps or more

    rule  share  lively  brief  sliding  frozen  longest beat  longest lead-in  twins
     110  0.00%       0    477       18      17             7               12  -
      54  0.00%       0    486        0      26             4                9  147

    Rules listed: 3 of 3

    """
  with_tool(() => {
    expect run_command("compare 9 --rules 30 --rules 147,110,54,54 --sort beat")
      == CommandResult { stdout }
  })
}

test "one rule on one lamp is worded in the singular" with scenarios {
  stdout = """
    1 rule on a ring of 1 lamp, with 2 patterns
    Lively means a beat of 2 steps or more

    rule    share  lively  brief  sliding  frozen  longest beat  longest lead-in  twins
      51  100.00%       2      0        0       0             2                0  -

    Rules listed: 1 of 1

    """
  with_tool(() => {
    expect run_command("compare 1 --rules 51 --lively 2") == CommandResult { stdout }
  })
}

test "--dark adds a column to a comparison, which plays no part in the ranking" with scenarios {
  stdout = """
    5 rules on a ring of 8 lamps, with 256 patterns
    Lively means a beat of 2 steps or more

    rule   share  lively  brief  sliding  frozen  dark  longest beat  longest lead-in  twins
      51  91.40%     234      0       22       0     0             2                0  -
     232   0.00%       0      0        2     254    45             1                3  -
       4   0.00%       0      0        0     256    90             1                1  -
      90   0.00%       0      0        0     256   256             1                4  -
     204   0.00%       0      0        0     256     1             1                0  -

    Rules listed: 5 of 5

    """
  with_tool(() => {
    expect run_command("compare 8 --dark --rules 90,51,204,232,4 --lively 2 --all")
      == CommandResult { stdout }
  })
}

test "the dark column has its heading even with no rows" with scenarios {
  stdout = """
    256 rules on a ring of 2 lamps, with 4 patterns
    Lively means a beat of 20 steps or more

    rule  share  lively  brief  sliding  frozen  dark  longest beat  longest lead-in  twins

    Rules listed: 0 of 256

    """
  with_tool(() => {
    expect run_command("compare 2 --top 0 --dark") == CommandResult { stdout }
  })
}

// Rule 0 darkens every lamp, and rule 255 lights them all. Rules 15 and 85 are mirror images.
// Rule 165 is rule 90 with lit and dark swapped, so every start ends up lit.
test "with --dark, twins whose counts differ get two rows, which are ranked and listed apart"
    with scenarios {
  stdout = """
    6 rules on a ring of 8 lamps, with 256 patterns
    Lively means a beat of 20 steps or more

    rule  share  lively  brief  sliding  frozen  dark  longest beat  longest lead-in  twins
      15  0.00%       0    234       20       2     0             2                0  85
       0  0.00%       0      0        0     256   256             1                1  -
      90  0.00%       0      0        0     256   256             1                4  -
     165  0.00%       0      0        0     256     0             1                4  -

    Rules listed: 5 of 6

    """
  with_tool(() => {
    expect run_command("compare 8 --dark --rules 255,0,165,90,85,15 --top 4")
      == CommandResult { stdout }
  })
}

test "--top counts both rows of twins whose dark counts differ" with scenarios {
  set_time_limit(120s)
  stdout = """
    256 rules on a ring of 14 lamps, with 16,384 patterns
    Lively means a beat of 20 steps or more

    rule   share  lively  brief  sliding  frozen  dark  longest beat  longest lead-in  twins
      45  98.69%  16,170    214        0       0     0           267              312  75 89 101
     106  91.17%  14,938    602      842       2     2            64              153  120
     169  91.17%  14,938    602      842       2     0            64              153  225
      30  84.33%  13,818  2,548       14       4     2           102              127  86

    Rules listed: 10 of 256

    """
  with_tool(() => {
    expect run_command("compare 14 --dark --top 4") == CommandResult { stdout }
  })
}

test "a comparison's options may come before the word compare" with scenarios {
  stdout = """
    4 rules on a ring of 10 lamps, with 1,024 patterns
    Lively means a beat of 5 steps or more

    rule   share  lively  brief  sliding  frozen  longest beat  longest lead-in  twins
      45  96.67%     990     34        0       0            43               16  -
     110  74.21%     760    130        0     134             5                9  137

    Rules listed: 3 of 4

    """
  with_tool(() => {
    expect run_command("--top 2 --sort beat --lively 5 --rules 30,45,110,137 compare 10")
      == CommandResult { stdout }
  })
}

test "--dark and --all may come before compare, and lively may be named as the sort"
    with scenarios {
  stdout = """
    4 rules on a ring of 6 lamps, with 64 patterns
    Lively means a beat of 20 steps or more

    rule  share  lively  brief  sliding  frozen  dark  longest beat  longest lead-in  twins
       0  0.00%       0      0        0      64    64             1                1  -
      22  0.00%       0      0        0      64    62             1                5  -
     151  0.00%       0      0        0      64     0             1                5  -
     255  0.00%       0      0        0      64     0             1                1  -

    Rules listed: 4 of 4

    """
  with_tool(() => {
    expect run_command("--dark --all compare 6 --rules 255,151,22,0 --sort lively")
      == CommandResult { stdout }
  })
}
