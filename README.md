# fates
Maps where every pattern on a ring of lamps ends up. Give it one of the 256 elementary cell rules, by
Wolfram's number, and a ring of 1 to 32 lamps. It finds every cycle, how many starts reach each, and
the longest lead-ins. Build it with `stet build`, which writes tmp/main.

    $ tmp/main 110 14 --top 4
    Rule 110 on a ring of 14 lamps

    Patterns         16,384
    On a cycle       337 (2.05%)
    Unreachable      8,647 (52.77%), such as .............#
    End up frozen    67 (0.40%)
    Cycles           15, or 6 with rotations grouped
    Longest period   91 steps
    Longest lead-in  38 steps, from ...#...#.##..#

      share  starts  cycles  starts each  period  lead-in    on the cycle   slowest start
     51.52%   8,442       2        4,221       7       38  ...#..##.#####  #..#.##..#....
     40.84%   6,692       2        3,346      91       38  .......#.#####  #..#...#...#.#
      3.93%     644       7           92      12        8  ......####..##  .#..#.##...#..
      2.26%     371       1          371      14       10  ...#.##...#.##  ..##....#..#..
      1.43%     235       3  not listed
    100.00%  16,384      15  in all

`#` is a lit lamp. A row is a group: a cycle together with its rotated copies, of which there are
`cycles`. A start's lead-in is the number of steps until it's first on its cycle. A row gives the
longest, and a start that takes that long to reach the cycle that's drawn. A pattern is unreachable
if none steps to it, and frozen if it never changes. A rule that stays interesting has few starts
that end up frozen, and long periods in its top rows.

| Try | To |
|-|-|
| `tmp/main 30 30 --top 3` | list 3 rows in place of 10 |
| `tmp/main 110 20 --sort lead-in` | rank by `lead-in` or `period` in place of `starts` |
| `tmp/main 110 8 --ungrouped` | give each rotated copy its own row |
| `tmp/main 90 12 --all` | list every row, unranked |

It exits with 2 for a wrong argument, and with 3 if the report couldn't be written.

## How it works
Rotated starts have rotated fates, so it follows just one pattern of each set of rotations
(src/necklaces.stet). It marks those with no predecessor in a bitmap, and peels from there until only
cycles remain (src/peel.stet). Putting them back in reverse gives each its cycle and its lead-in
(src/atlas.stet).

On 30 lamps and four cores, half the rules took under a second and the slowest under 5. None of the
256 used more than 470 MB, which is 3.7 bits per pattern. 32 lamps take about four times as much of
both.

## What's proved
- A step with word operations does to every lamp what the rule says, on every ring.
- A rotated start goes through the same patterns, rotated.
- The period that's measured for a pattern brings it back, and no fewer steps do. Finding the
  patterns that are on cycles, and printing their periods, are only tested.

## What's checked on every run
The starts of all the groups add up to exactly the number of patterns, and a group's starts divide
evenly among its copies. If not, the program stops with an error.

## What's only tested
The cycles, their counts of starts, the lead-ins and the unreachable patterns are compared with a
plain version that follows every start: for every rule up to 8 lamps, and a sample up to 12. So is
the printed report, for a sample up to 8 lamps, with the same totals grouped and ungrouped.
test/run.sh checks known figures on 29 to 32 lamps. Memory was measured by hand.
