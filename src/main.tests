// These tests run the real main on a simulated machine.
import server/scenarios { CommandResult, run_command }

fn with_tool(scene: fn()) { scenarios.run(main, autostart: false, scene) }

// Worked by hand. Under rule 110, ...# goes to ..##, then .###, then ##.# and back to .###.
// Both .#.# and #.#. go to ####, and that goes to ...., which stays.
test "the report on a small ring" with scenarios {
  stdout = """
    Rule 110 on a ring of 4 lamps

    Patterns         16
    On a cycle       5 (31.25%)
    Unreachable      6 (37.50%), such as ...#
    End up frozen    4 (25.00%)
    Cycles           3, or 2 with rotations grouped
    Longest period   2 steps
    Longest lead-in  2 steps, from .#.#

      share  starts  cycles  starts each  period  lead-in  on the cycle  slowest start
     75.00%      12       2            6       2        2          .###           ...#
     25.00%       4       1            4       1        2          ....           .#.#
    100.00%      16       3  in all

    """
  with_tool(() => { expect run_command("110 4") == CommandResult { stdout } })
}

test "a rule that loses nothing has no unreachable pattern or lead-in to show" with scenarios {
  stdout = """
    Rule 204 on a ring of 1 lamp

    Patterns         2
    On a cycle       2 (100.00%)
    Unreachable      0 (0.00%)
    End up frozen    2 (100.00%)
    Cycles           2, or 2 with rotations grouped
    Longest period   1 step
    Longest lead-in  0 steps

      share  starts  cycles  starts each  period  lead-in  on the cycle  slowest start
     50.00%       1       1            1       1        0             .              -
     50.00%       1       1            1       1        0             #              -
    100.00%       2       2  in all

    """
  with_tool(() => { expect run_command("204 1") == CommandResult { stdout } })
}

test "what isn't listed is still counted" with scenarios {
  ending = """
     75.00%      12       2            6       2        2          .###           ...#
     25.00%       4       1  not listed
    100.00%      16       3  in all

    """
  with_tool(() => { expect run_command("110 4 --top 1").stdout.ends_with(ending) })
}

test "a number that's out of range is refused" with scenarios {
  arguments =
    each("", "30", "256 8", "-1 8", "30 0", "30 33", "thirty 8", "30 8 8", "30 8 --top 100001")
  with_tool(() => {
    result = run_command(arguments)
    expect result.exit_code == 2 and result.stdout == "" and result.stderr.starts_with("fates: ")
  })
}
