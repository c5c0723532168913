# fates
`fates` helps a maker of light toys to choose a rule that keeps a ring of lamps interesting, whichever
lamps are lit at first. For a rule and a ring of 1 to 32 lamps, it works out where every possible
pattern ends up. It can also compare the rules, to find those that stay lively most often.

## Rules, starts and cycles
A *pattern* says which lamps are lit, and is drawn with `#` for a lit lamp and `.` for a dark one. The
two ends of the drawing are neighbors on the ring. At each *step*, all the lamps change at once. A
*rule* decides whether a lamp is lit next, from that lamp and its two neighbors.

Three lamps can be lit in eight ways, so there are 256 rules, known as Wolfram's elementary rules. A
rule's number, written in binary, gives its eight answers. This is rule 110, or 01101110:

    A lamp and its neighbors   ###  ##.  #.#  #..  .##  .#.  ..#  ...
    That lamp after the step    .    #    #    .    #    #    #    .

A *start* is the pattern that the toy begins with, and every pattern counts as one. Sooner or later a
pattern comes up again, and from then on the toy repeats the same loop of patterns, which is a
*cycle*. A cycle's *period* is the number of steps until the very same lamps are lit again. A start's
*lead-in* is the number of steps that it takes to reach its cycle, which is 0 if it's already on it.

## Looking at one rule
Build the program with `stet build`, which writes tmp/main. Then give it a rule and a number of lamps:

    $ tmp/main 110 14 --top 4
    Rule 110 on a ring of 14 lamps

    Patterns         16,384
    On a cycle       337 (2.05%)
    Unreachable      8,647 (52.77%), such as .............#
    End up frozen    67 (0.40%)
    Cycles           15, or 6 with rotations grouped
    Longest period   91 steps
    Longest lead-in  38 steps, from ...#...#.##..#

      share  starts  cycles  starts each  period  lead-in    on the cycle   slowest start
     51.52%   8,442       2        4,221       7       38  ...#..##.#####  #..#.##..#....
     40.84%   6,692       2        3,346      91       38  .......#.#####  #..#...#...#.#
      3.93%     644       7           92      12        8  ......####..##  .#..#.##...#..
      2.26%     371       1          371      14       10  ...#.##...#.##  ..##....#..#..
      1.43%     235       3  not listed
    100.00%  16,384      15  in all

A pattern is *unreachable* if no pattern steps to it, and *frozen* if it never changes.

Each row of the table is a *group*, which is a cycle together with the copies of it that are rotated
around the ring. In the first row there are 2 such cycles, and 4,221 starts reach each of them. The
row draws a pattern on one of them, and gives the longest lead-in and a start that takes that long to
reach it. That start is shown as `-` if nothing leads into the cycle.

| Try | To |
|-|-|
| `tmp/main 30 30 --top 3` | list 3 rows in place of 10 |
| `tmp/main 110 20 --sort lead-in` | rank by `lead-in`, `period` or `beat` in place of `starts` |
| `tmp/main 110 8 --ungrouped` | give each rotated copy its own row |
| `tmp/main 90 12 --all` | list every row, unranked |
| `tmp/main 22 30 --dark` | also count the starts that [end up dark](#going-dark) |

## Choosing a rule
A long period can mislead, since a pattern may only slide around the ring. So go by a cycle's *beat*:
the fewest steps, at least one, after which its pattern is back, in place or rotated. Each start is of
one kind:

| Kind | The cycle that it reaches has |
|-|-|
| frozen | a period of 1 |
| sliding | a beat of 1, and a longer period |
| brief | a beat of 2 or more, below the bar |
| lively | a beat at or above the bar, which is 20 unless `--lively` sets it |

First compare the rules on your ring:

    $ tmp/main compare 14 --top 4
    256 rules on a ring of 14 lamps, with 16,384 patterns
    Lively means a beat of 20 steps or more

    rule   share  lively   brief  sliding  frozen  longest beat  longest lead-in  twins
      45  98.69%  16,170     214        0       0           267              312  75 89 101
     106  91.17%  14,938     602      842       2            64              153  120 169 225
      30  84.33%  13,818   2,548       14       4           102              127  86 135 149
       3   0.00%       0  16,356       28       0             2                1  17 63 119

    Rules listed: 16 of 256

`share` is the share of the starts that are lively. Rules are *twins* if swapping left with right, lit
with dark, or both, turns one into the other. They have the same figures here, so they share a row,
under the smallest of them.

| Try | To |
|-|-|
| `tmp/main compare 30 --rules 30,45,110` | compare only these, without their other twins |
| `tmp/main compare 20 --lively 100` | set the bar, from 2 to 1,000,000,000 |
| `tmp/main compare 20 --sort beat` | rank first by the longest `beat` or `lead-in` |
| `tmp/main compare 20 --all` | list every row, still ranked |
| `tmp/main compare --help` | see all of a comparison's options |

Then look into one. Its report shows the beats if you give `--sort beat` or `--lively N`:

    $ tmp/main 45 14 --sort beat --top 3
    Rule 45 on a ring of 14 lamps

    Patterns         16,384
    On a cycle       7,268 (44.36%)
    Unreachable      128 (0.78%), such as .#.#.#.#.#.#.#
    End up frozen    0 (0.00%)
    End up sliding   0 (0.00%)
    End up brief     214 (1.30%)
    End up lively    16,170 (98.69%), with a beat of 20 steps or more
    Cycles           16, or 7 with rotations grouped
    Longest period   2,198 steps
    Longest beat     267 steps
    Longest lead-in  312 steps, from .#############

      share  starts  cycles  starts each  period  beat  lead-in    on the cycle   slowest start
     26.83%   4,396       7          628     534   267       47  ...........###  ####.###.#.###
     52.29%   8,568       1        8,568   2,198   157      312  .............#  #########.####
     17.51%   2,870       2        1,435     392    56       96  .......#...#.#  .#####.###.###
      3.35%     550       6  not listed
    100.00%  16,384      16  in all

## Going dark
A toy that goes dark for good looks broken. A start ends up dark if the cycle that it reaches is just
the pattern with every lamp dark, so a rule that blinks through it doesn't count. Such starts are
counted as frozen too. `--dark` goes with every other option, and adds the line `End up dark` to one
rule's summary, or a column to a comparison:

    $ tmp/main compare 14 --dark --rules 22,30,45,75,86,151
    6 rules on a ring of 14 lamps, with 16,384 patterns
    Lively means a beat of 20 steps or more

    rule   share  lively  brief  sliding  frozen    dark  longest beat  longest lead-in  twins
      45  98.69%  16,170    214        0       0       0           267              312  75
      30  84.33%  13,818  2,548       14       4       2           102              127  86
      22   0.00%       0    616       14  15,754  15,752            12               25  -
     151   0.00%       0    616       14  15,754       0            12               25  -

    Rules listed: 6 of 6

Rules 22 and 151 are twins, but where one goes dark, the other ends up all lit. Twins whose dark
counts differ get two rows, each under its own smallest rule, and `--top` counts both. Mirror images
always have the same count. The count plays no part in the ranking.

## Exit codes
| Code | Means |
|-|-|
| 0 | the whole report, or the help, was written |
| 2 | an argument was wrong |
| 3 | the report couldn't be written |
| 101 | one of its own checks failed, or the help couldn't be written |
| 102 | memory ran out. It says so, and the report is missing or cut short |
| 141 | its reader stopped early, as `head` does. It says nothing |

## Time and memory
On 30 lamps and four cores with AVX-512, half the rules took under 0.05 s and the slowest about 0.5.
None of the 256 used more than 140 MiB, which is 1.1 bits per pattern. On 31 and 32 lamps, none took
over 1.6 s or 330 MiB. Those are for the default report, and `--all` takes up to 440 MiB. Without
AVX-512 it takes nearly twice as long.

A comparison maps one rule at a time, and just one of each set of twins, which makes 88 for all 256.
On four cores with AVX-512, that takes roughly 2 to 5 s and 170 MiB on 30 lamps, and 5 to 11 s and
400 MiB on 32. The times vary from machine to machine, and from run to run.

On any ring, with up to four cores, memory peaks at no more than four bits per pattern plus 8 MiB for
one rule with ten rows or fewer, 15 MiB for one rule's `--all` or any comparison, or 30 MiB for one
rule with a larger `--top`. Each further core may add up to about 2 MiB.

## What's proved and what's tested
In short, it's proved that a step follows the rule, that each listed cycle's period and beat are the
shortest ones, and that a pattern that's called unreachable really is. Every run checks that the starts
add up to the number of patterns. **Which cycles there are, and how many starts reach each, is only
tested.** So are which period, beat and lead-in are the longest, the rankings, the printed text and
the bound on memory.

**These are proved** for every rule and ring. The proofs are about parts of the program, and not the
code that carries the figures to the screen. None says that a run ends, or ends without an error.
- A step does to every lamp what the rule says, also where the ring closes. A rotated start goes
  through the same patterns, rotated, and a drawing shows just the lit lamps as `#`.
- A listed cycle has its shortest period and beat, and the right number of copies. `--ungrouped` splits
  a group into each copy once, with the same period and beat and an equal share of the starts. The
  figures of the cycles that aren't listed, which count in the totals too, are only tested.
- No pattern steps to one that's called unreachable. Finding and counting them all is only tested.
- Given its right period and beat, a cycle is called frozen, sliding, brief or lively just as defined
  above. The four counts add up to all the starts, but which count gets each start is only tested.
- The dark count is 0 if the all-dark pattern doesn't stay dark. Any other dark count is only tested.
- If a start is swapped in the way that turns a rule into its twin, it repeats under the twin after
  just the same steps. It's all dark just when the first start is, or when that's all lit if lit and
  dark were swapped. That twins' reports then have the same figures is only tested.
- Gathering rules into rows loses none and adds none, and only twins share a row. Given one rule's dark
  and all-lit counts, `--dark` picks the right one for each twin, and splits a row only if they differ.
  Reading `--rules`, finding every twin, and listing each rule once and in order are only tested.

**These are checked on every run,** and the program stops with an error if one fails.
- The starts add up to the number of patterns, and a group's divide evenly among its copies. After one
  rule's `--all` is printed, its rows have to add up to the summary.
- Each row, and each longest period or beat that's stated, agrees with a proved measure of its cycle.
- Each slowest start that's shown takes just the stated lead-in to reach its cycle. That no start takes
  longer is only tested, and so is a comparison's longest lead-in.
- The unreachable pattern that's shown is one, and the cycle that's counted as dark is the right one.
- Each shortcut over many steps that a period relies on ends where the program expects it to.

**The tests** compare the program with slow, plain versions that share none of its code. They do so for
every rule on 1 to 8 and 13 to 17 lamps, and for a sample of rules on some other rings of up to 28.
On 30 lamps they check every rule's unreachable patterns by another method, and its figures against its
twins' and a comparison's. They also measure memory on rings of 19 to 32 lamps. Run them with
`stet test --thorough --scripts`, which takes about two minutes.

The two scripts in slow/ go on to every rule on up to 25 lamps, and a few on 30 to 32. Beyond those, no
test works out each cycle's starts by itself. Tests try only the vector instructions that the machine
picks, and the times and the memory for further cores were measured by hand. Each slow script takes
about six minutes and up to 5 GB, and is run like this:

    stet build && stet build slow/every_rule.stet -o tmp/every_rule
    PROGRAM=tmp/main tmp/every_rule

## How it works
Rotated starts have rotated fates, so the program follows just one pattern of each set of rotations,
called a necklace (src/names.stet), 32 at a time. It marks in bitmaps those that some pattern steps to
(src/census.stet), and then peels away the ones that aren't on a cycle. It does that in one of two
ways, which both store only a small part of the ring.

- **If many patterns are unreachable,** it peels up to 30 layers at once, by marking where the
  necklaces are after that many steps (src/leap.stet). What's left is the core (src/core.stet).
- **If few are,** the necklaces form long chains, and each is walked and then peeled as one link
  (src/legs.stet, src/chains.stet). Cycles that no such link is on are found by a search
  (src/strays.stet).

Either is peeled until only cycles remain (src/peel.stet), and put back in reverse to give each
necklace its cycle and its lead-in (src/fates.stet). The results are added up (src/survey.stet),
checked (src/findings.stet) and printed (src/report.stet).
