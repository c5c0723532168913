// Whole reports on one rule, to the letter.
import server/scenarios { CommandResult, run_command }
import ../main { with_tool }

// Worked by hand. Under rule 110, ...# goes to ..##, then .###, then ##.# and back to .###.
// Both .#.# and #.#. go to ####, and that goes to ...., which stays.
test "the report on a small ring" with scenarios {
  stdout = """
    Rule 110 on a ring of 4 lamps

    Patterns         16
    On a cycle       5 (31.25%)
    Unreachable      6 (37.50%), such as ...#
    End up frozen    4 (25.00%)
    Cycles           3, or 2 with rotations grouped
    Longest period   2 steps
    Longest lead-in  2 steps, from .#.#

      share  starts  cycles  starts each  period  lead-in  on the cycle  slowest start
     75.00%      12       2            6       2        2          .###           ...#
     25.00%       4       1            4       1        2          ....           .#.#
    100.00%      16       3  in all

    """
  with_tool(() => { expect run_command("110 4") == CommandResult { stdout } })
}

test "a rule that loses nothing has no unreachable pattern or lead-in to show" with scenarios {
  stdout = """
    Rule 204 on a ring of 1 lamp

    Patterns         2
    On a cycle       2 (100.00%)
    Unreachable      0 (0.00%)
    End up frozen    2 (100.00%)
    Cycles           2, or 2 with rotations grouped
    Longest period   1 step
    Longest lead-in  0 steps

      share  starts  cycles  starts each  period  lead-in  on the cycle  slowest start
     50.00%       1       1            1       1        0             .              -
     50.00%       1       1            1       1        0             #              -
    100.00%       2       2  in all

    """
  with_tool(() => { expect run_command("204 1") == CommandResult { stdout } })
}

test "rows are ranked by their starts, and all are listed if there are fewer than ten"
    with scenarios {
  stdout = """
    Rule 73 on a ring of 10 lamps

    Patterns         1,024
    On a cycle       192 (18.75%)
    Unreachable      480 (46.87%), such as .....#..##
    End up frozen    40 (3.90%)
    Cycles           61, or 8 with rotations grouped
    Longest period   8 steps
    Longest lead-in  8 steps, from ....#.####

      share  starts  cycles  starts each  period  lead-in  on the cycle  slowest start
     32.71%     335       5           67       2        8    ...##...##     ##....#.##
     27.34%     280      10           28       8        5    .........#     .#.###..#.
     15.62%     160      10           16       3        2    .....##.##     .....#..##
      7.81%      80      10            8       2        3    ...#.##.##     .#####..##
      5.85%      60      10            6       3        1    ......#..#     ..#.#.####
      5.76%      59       1           59       2        2    ..........     ...###.###
      3.90%      40      10            4       1        2    ..##.##.##     ..##..#.##
      0.97%      10       5            2       2        0    ...##.#.##              -
    100.00%   1,024      61  in all

    """
  with_tool(() => { expect run_command("73 10") == CommandResult { stdout } })
}

test "what isn't listed is still counted" with scenarios {
  ending = """
     75.00%      12       2            6       2        2          .###           ...#
     25.00%       4       1  not listed
    100.00%      16       3  in all

    """
  with_tool(() => { expect run_command("110 4 --top 1").stdout.ends_with(ending) })
}

test "rows can be ranked by lead-in" with scenarios {
  set_time_limit(120s)
  stdout = """
    Rule 110 on a ring of 16 lamps

    Patterns         65,536
    On a cycle       285 (0.43%)
    Unreachable      37,542 (57.28%), such as ...............#
    End up frozen    116 (0.17%)
    Cycles           15, or 9 with rotations grouped
    Longest period   32 steps
    Longest lead-in  95 steps, from ...#...#..#.#..#

      share  starts  cycles  starts each  period  lead-in      on the cycle     slowest start
     95.62%  62,672       2       31,336      32       95  ...#..##...#####  .#.#..#...#...#.
      1.92%   1,264       2          632      24       12  ...#..##.###.###  .#.....#.....##.
      1.03%     680       2          340      16       10  ...#..##...#..##  .#####...#.#..#.
      1.40%     920       9  not listed
    100.00%  65,536      15  in all

    """
  with_tool(() => {
    expect run_command("110 16 --sort lead-in --top 3") == CommandResult { stdout }
  })
}

test "rows can be ranked by period and ungrouped" with scenarios {
  stdout = """
    Rule 110 on a ring of 8 lamps

    Patterns         256
    On a cycle       45 (17.57%)
    Unreachable      102 (39.84%), such as .......#
    End up frozen    20 (7.81%)
    Cycles           6, or 4 with rotations grouped
    Longest period   16 steps
    Longest lead-in  7 steps, from .....#.#

      share  starts  cycles  starts each  period  lead-in  on the cycle  slowest start
     42.18%     108       1          108      16        7      ...#..##       .#.#....
     42.18%     108       1          108      16        7      ..#..##.       #.#.....
      3.12%       8       1            8       8        0      ..#.####              -
     12.50%      32       3  not listed
    100.00%     256       6  in all

    """
  with_tool(() => {
    expect run_command("110 8 --sort period --ungrouped --top 3") == CommandResult { stdout }
  })
}

test "the summary's slowest start needn't belong to a row that's listed" with scenarios {
  stdout = """
    Rule 54 on a ring of 11 lamps

    Patterns         2,048
    On a cycle       265 (12.93%)
    Unreachable      1,089 (53.17%), such as .......#.##
    End up frozen    101 (4.93%)
    Cycles           16, or 6 with rotations grouped
    Longest period   99 steps
    Longest lead-in  16 steps, from ..##..##.##

      share  starts  cycles  starts each  period  lead-in  on the cycle  slowest start
     11.27%     231       1          231      99        3   ......#.###    ##.....#.#.
     88.72%   1,817      15  not listed
    100.00%   2,048      16  in all

    """
  with_tool(() => {
    expect run_command("54 11 --ungrouped --top 1") == CommandResult { stdout }
  })
}

test "--lively adds the kinds of start and the beats" with scenarios {
  stdout = """
    Rule 110 on a ring of 14 lamps

    Patterns         16,384
    On a cycle       337 (2.05%)
    Unreachable      8,647 (52.77%), such as .............#
    End up frozen    67 (0.40%)
    End up sliding   8,442 (51.52%)
    End up brief     1,183 (7.22%)
    End up lively    6,692 (40.84%), with a beat of 13 steps or more
    Cycles           15, or 6 with rotations grouped
    Longest period   91 steps
    Longest beat     13 steps
    Longest lead-in  38 steps, from ...#...#.##..#

      share  starts  cycles  starts each  period  beat  lead-in    on the cycle   slowest start
     51.52%   8,442       2        4,221       7     1       38  ...#..##.#####  #..#.##..#....
     40.84%   6,692       2        3,346      91    13       38  .......#.#####  #..#...#...#.#
      3.93%     644       7           92      12     6        8  ......####..##  .#..#.##...#..
      2.26%     371       1          371      14     2       10  ...#.##...#.##  ..##....#..#..
      1.43%     235       3  not listed
    100.00%  16,384      15  in all

    """
  with_tool(() => {
    expect run_command("110 14 --top 4 --lively 13") == CommandResult { stdout }
  })
}

test "--sort beat shows beats too, and a copy has its group's" with scenarios {
  stdout = """
    Rule 30 on a ring of 12 lamps

    Patterns         4,096
    On a cycle       431 (10.52%)
    Unreachable      280 (6.83%), such as ..........##
    End up frozen    244 (5.95%)
    End up sliding   12 (0.29%)
    End up brief     12 (0.29%)
    End up lively    3,828 (93.45%), with a beat of 20 steps or more
    Cycles           12, or 5 with rotations grouped
    Longest period   102 steps
    Longest beat     34 steps
    Longest lead-in  126 steps, from ....###...##

      share  starts  cycles  starts each  period  beat  lead-in  on the cycle  slowest start
     23.36%     957       1          957     102    34      126  ........#..#   ...##....###
     23.36%     957       1          957     102    34      126  .......#..#.   ..##....###.
     23.36%     957       1          957     102    34      126  ......#..#..   .##....###..
     23.36%     957       1          957     102    34      126  .....#..#...   ##....###...
      0.29%      12       1           12       8     2        1  ...#...#...#   .##..##..##.
      6.25%     256       7  not listed
    100.00%   4,096      12  in all

    """
  with_tool(() => {
    expect run_command("30 12 --sort beat --ungrouped --top 5") == CommandResult { stdout }
  })
}

test "--all shows beats, and at the lowest bar nothing is brief" with scenarios {
  stdout = """
    Rule 110 on a ring of 8 lamps

    Patterns         256
    On a cycle       45 (17.57%)
    Unreachable      102 (39.84%), such as .......#
    End up frozen    20 (7.81%)
    End up sliding   20 (7.81%)
    End up brief     0 (0.00%)
    End up lively    216 (84.37%), with a beat of 2 steps or more
    Cycles           6, or 4 with rotations grouped
    Longest period   16 steps
    Longest beat     4 steps
    Longest lead-in  7 steps, from .....#.#

      share  starts  cycles  starts each  period  beat  lead-in  on the cycle  slowest start
      7.81%      20       1           20       1     1        3      ........       ..#..###
     84.37%     216       2          108      16     4        7      ...#..##       .#.#....
      3.12%       8       1            8       8     1        0      ..#.####              -
      4.68%      12       2            6       2     1        2      .###.###       ...#...#
    100.00%     256       6  in all

    """
  with_tool(() => {
    expect run_command("110 8 --all --lively 2") == CommandResult { stdout }
  })
}

test "the beat column is as wide as the longest beat, even if that isn't listed" with scenarios {
  set_time_limit(120s)
  with_tool(() => {
    lines = run_command("45 15 --lively 20 --top 0").stdout.lines().map(line => "{line}")
    expect lines[11] == "Longest beat     1,364 steps"
    expect lines[14].contains("  period   beat  lead-in  ")
  })
}

test "a beat that equals the bar is lively, and the summary needs no rows" with scenarios {
  set_time_limit(120s)
  stdout = """
    Rule 45 on a ring of 15 lamps

    Patterns         32,768
    On a cycle       32,768 (100.00%)
    Unreachable      0 (0.00%)
    End up frozen    3 (<0.01%)
    End up sliding   3 (<0.01%)
    End up brief     12,302 (37.54%)
    End up lively    20,460 (62.43%), with a beat of 1,364 steps or more
    Cycles           54, or 18 with rotations grouped
    Longest period   6,820 steps
    Longest beat     1,364 steps
    Longest lead-in  0 steps

      share  starts  cycles  starts each  period   beat  lead-in     on the cycle    slowest start
    100.00%  32,768      54  not listed
    100.00%  32,768      54  in all

    """
  with_tool(() => {
    expect run_command("45 15 --lively 1364 --top 0") == CommandResult { stdout }
  })
}

test "--dark counts the dark starts, even if their row isn't listed" with scenarios {
  stdout = """
    Rule 30 on a ring of 12 lamps

    Patterns         4,096
    On a cycle       431 (10.52%)
    Unreachable      280 (6.83%), such as ..........##
    End up frozen    244 (5.95%)
    End up dark      242 (5.90%)
    Cycles           12, or 5 with rotations grouped
    Longest period   102 steps
    Longest lead-in  126 steps, from ....###...##

      share  starts  cycles  starts each  period  lead-in  on the cycle  slowest start
     93.45%   3,828       4          957     102      126  ........#..#   ...##....###
      6.54%     268       8  not listed
    100.00%   4,096      12  in all

    """
  with_tool(() => {
    expect run_command("30 12 --dark --top 1") == CommandResult { stdout }
  })
}

test "a cycle that only passes through the dark pattern doesn't end up dark" with scenarios {
  stdout = """
    Rule 1 on a ring of 4 lamps

    Patterns         16
    On a cycle       6 (37.50%)
    Unreachable      10 (62.50%), such as ..##
    End up frozen    0 (0.00%)
    End up dark      0 (0.00%)
    Cycles           3, or 2 with rotations grouped
    Longest period   2 steps
    Longest lead-in  1 step, from ..##

      share  starts  cycles  starts each  period  lead-in  on the cycle  slowest start
     75.00%      12       1           12       2        1          ....           ..##
     12.50%       2       1            2       2        0          ...#              -
     12.50%       2       1            2       2        0          ..#.              -
    100.00%      16       3  in all

    """
  with_tool(() => {
    expect run_command("1 4 --dark --all --ungrouped") == CommandResult { stdout }
  })
}

test "the dark starts come straight after the frozen ones, before the other kinds" with scenarios {
  stdout = """
    Rule 110 on a ring of 14 lamps

    Patterns         16,384
    On a cycle       337 (2.05%)
    Unreachable      8,647 (52.77%), such as .............#
    End up frozen    67 (0.40%)
    End up dark      67 (0.40%)
    End up sliding   8,442 (51.52%)
    End up brief     7,875 (48.06%)
    End up lively    0 (0.00%), with a beat of 20 steps or more
    Cycles           15, or 6 with rotations grouped
    Longest period   91 steps
    Longest beat     13 steps
    Longest lead-in  38 steps, from ...#...#.##..#

      share  starts  cycles  starts each  period  beat  lead-in    on the cycle   slowest start
     40.84%   6,692       2        3,346      91    13       38  .......#.#####  #..#...#...#.#
      3.93%     644       7           92      12     6        8  ......####..##  .#..#.##...#..
     55.22%   9,048       6  not listed
    100.00%  16,384      15  in all

    """
  with_tool(() => {
    expect run_command("110 14 --sort beat --dark --top 2") == CommandResult { stdout }
  })
}

test "the dark pattern is a dark start itself, and the lit one isn't" with scenarios {
  stdout = """
    Rule 204 on a ring of 1 lamp

    Patterns         2
    On a cycle       2 (100.00%)
    Unreachable      0 (0.00%)
    End up frozen    2 (100.00%)
    End up dark      1 (50.00%)
    Cycles           2, or 2 with rotations grouped
    Longest period   1 step
    Longest lead-in  0 steps

      share  starts  cycles  starts each  period  lead-in  on the cycle  slowest start
     50.00%       1       1            1       1        0             .              -
     50.00%       1       1            1       1        0             #              -
    100.00%       2       2  in all

    """
  with_tool(() => {
    expect run_command("204 1 --dark") == CommandResult { stdout }
  })
}
