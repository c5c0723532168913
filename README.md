# fates
Maps where every pattern on a ring of lamps ends up. Give it one of the 256 elementary cell rules, by
Wolfram's number, and a ring of 1 to 32 lamps. It finds every cycle, how many starts reach each, and
the longest lead-ins. Build it with `stet build`, which writes tmp/main.

    $ tmp/main 110 14 --top 4
    Rule 110 on a ring of 14 lamps

    Patterns         16,384
    On a cycle       337 (2.05%)
    Unreachable      8,647 (52.77%), such as .............#
    End up frozen    67 (0.40%)
    Cycles           15, or 6 with rotations grouped
    Longest period   91 steps
    Longest lead-in  38 steps, from ...#...#.##..#

      share  starts  cycles  starts each  period  lead-in    on the cycle   slowest start
     51.52%   8,442       2        4,221       7       38  ...#..##.#####  #..#.##..#....
     40.84%   6,692       2        3,346      91       38  .......#.#####  #..#...#...#.#
      3.93%     644       7           92      12        8  ......####..##  .#..#.##...#..
      2.26%     371       1          371      14       10  ...#.##...#.##  ..##....#..#..
      1.43%     235       3  not listed
    100.00%  16,384      15  in all

`#` is a lit lamp. A row is a group: a cycle together with its rotated copies, of which there are
`cycles`. A start's lead-in is the number of steps until it's first on its cycle. A row gives the
longest, and a start that takes that long to reach the cycle that's drawn. A pattern is unreachable
if none steps to it, and frozen if it never changes. A rule that stays interesting has few starts
that end up frozen, and long periods in its top rows.

| Try | To |
|-|-|
| `tmp/main 30 30 --top 3` | list 3 rows in place of 10 |
| `tmp/main 110 20 --sort lead-in` | rank by `lead-in` or `period` in place of `starts` |
| `tmp/main 110 8 --ungrouped` | give each rotated copy its own row |
| `tmp/main 90 12 --all` | list every row, unranked |

It exits with 2 for a wrong argument, and with 3 if the report couldn't be written.

## How it works
Rotated starts have rotated fates, so it follows just one pattern of each set of rotations, called a
necklace (src/names.stet), 32 at a time. It marks those that have predecessors in bitmaps
(src/census.stet). Then it peels in one of two ways, which both store only a small part of the ring.

- **If the rule loses many patterns,** it peels up to 30 layers at once, by marking where the
  necklaces are after that many steps (src/leap.stet). What's left is the core (src/core.stet).
- **If it loses few,** the necklaces form long chains, and each is walked and then peeled as one link
  (src/chains.stet). Cycles that no such link is on are found by a search (src/strays.stet).

Either is peeled until only cycles remain (src/peel.stet), and put back in reverse to give each
necklace its cycle and its lead-in (src/fates.stet).

On 30 lamps and four cores with AVX-512, half the rules took under 0.05 s and the slowest about 0.5.
None of the 256 used more than 140 MB, which is 1.1 bits per pattern. On 31 and 32 lamps, none took
over 1.6 s or 330 MB. Without AVX-512 it takes nearly twice as long.

## What's proved
- A step with word operations does to every lamp what the rule says, on every ring. The busiest loops
  use a quicker form of it that also rotates the pattern (src/drift.stet), which is only tested.
- A rotated start goes through the same patterns, rotated.
- If more than a sixteenth of the patterns are unreachable, the period that's measured for a pattern
  brings it back, and no fewer steps do. Otherwise most periods are added up along the chains, or in
  the search, which is only tested. So are finding the patterns that are on cycles, and printing
  their periods.

## What's checked on every run
The starts of all the groups that were found add up to exactly the number of patterns, and a group's
starts divide evenly among its copies. If not, the program stops with an error. The search for cycles
ends once that number is reached, so the check would miss a count that's too high by just the starts
of the cycles not yet found.

## What's only tested
The cycles, their counts of starts, the lead-ins and the unreachable patterns are compared with a
plain version that follows every start: for every rule up to 8 lamps, and a sample up to 12. Each way
of peeling is also compared with it by itself, on a sample of all the rules. So is the printed report,
for a sample up to 8 lamps, with the same totals grouped and ungrouped. test/run.sh checks known
figures and whole reports on 29 to 32 lamps. Time and memory were measured by hand.
