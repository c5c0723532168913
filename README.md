# fates
`fates` helps a maker of light toys to choose a rule that keeps a ring of lamps interesting, whichever
lamps are lit at first. For a rule and a ring of 1 to 32 lamps, it works out where every possible
pattern ends up. It can also compare the rules, to find those that stay lively most often.

## Rules, starts and cycles
A *pattern* says which lamps are lit, and is drawn with `#` for a lit lamp and `.` for a dark one. The
two ends of the drawing are neighbors on the ring. At each *step*, all the lamps change at once. A
*rule* decides whether a lamp is lit next, from that lamp and its two neighbors.

Three lamps can be lit in eight ways, so there are 256 rules, known as Wolfram's elementary rules. A
rule's number, written in binary, gives its eight answers. This is rule 110, or 01101110:

    A lamp and its neighbors   ###  ##.  #.#  #..  .##  .#.  ..#  ...
    That lamp after the step    .    #    #    .    #    #    #    .

A *start* is the pattern that the toy begins with, and every pattern counts as one. Sooner or later a
pattern comes up again, and from then on the toy repeats the same loop of patterns, which is a
*cycle*. A cycle's *period* is the number of steps until the very same lamps are lit again. A start's
*lead-in* is the number of steps that it takes to reach its cycle, which is 0 if it's already on it.

## Looking at one rule
Build the program with `stet build`, which writes tmp/main. Then give it a rule and a number of lamps:

    $ tmp/main 110 14 --top 4
    Rule 110 on a ring of 14 lamps

    Patterns         16,384
    On a cycle       337 (2.05%)
    Unreachable      8,647 (52.77%), such as .............#
    End up frozen    67 (0.40%)
    Cycles           15, or 6 with rotations grouped
    Longest period   91 steps
    Longest lead-in  38 steps, from ...#...#.##..#

      share  starts  cycles  starts each  period  lead-in    on the cycle   slowest start
     51.52%   8,442       2        4,221       7       38  ...#..##.#####  #..#.##..#....
     40.84%   6,692       2        3,346      91       38  .......#.#####  #..#...#...#.#
      3.93%     644       7           92      12        8  ......####..##  .#..#.##...#..
      2.26%     371       1          371      14       10  ...#.##...#.##  ..##....#..#..
      1.43%     235       3  not listed
    100.00%  16,384      15  in all

A pattern is *unreachable* if no pattern steps to it, and *frozen* if it never changes.

Each row of the table is a *group*, which is a cycle together with the copies of it that are rotated
around the ring. In the first row there are 2 such cycles, and 4,221 starts reach each of them. The
row draws a pattern on one of them, and gives the longest lead-in and a start that takes that long to
reach it. That start is shown as `-` if nothing leads into the cycle.

| Try | To |
|-|-|
| `tmp/main 30 30 --top 3` | list 3 rows in place of 10 |
| `tmp/main 110 20 --sort lead-in` | rank by `lead-in`, `period` or `beat` in place of `starts` |
| `tmp/main 110 8 --ungrouped` | give each rotated copy its own row |
| `tmp/main 90 12 --all` | list every row, unranked |
| `tmp/main 22 30 --dark` | also count the starts that [end up dark](#going-dark) |

## Choosing a rule
A long period can mislead, since a pattern may only slide around the ring. So go by a cycle's *beat*:
the fewest steps, at least one, after which its pattern is back, in place or rotated. Each start is of
one kind:

| Kind | The cycle that it reaches has |
|-|-|
| frozen | a period of 1 |
| sliding | a beat of 1, and a longer period |
| brief | a beat of 2 or more, below the bar |
| lively | a beat at or above the bar, which is 20 unless `--lively` sets it |

First compare the rules on your ring:

    $ tmp/main compare 14 --top 4
    256 rules on a ring of 14 lamps, with 16,384 patterns
    Lively means a beat of 20 steps or more

    rule   share  lively   brief  sliding  frozen  longest beat  longest lead-in  twins
      45  98.69%  16,170     214        0       0           267              312  75 89 101
     106  91.17%  14,938     602      842       2            64              153  120 169 225
      30  84.33%  13,818   2,548       14       4           102              127  86 135 149
       3   0.00%       0  16,356       28       0             2                1  17 63 119

    Rules listed: 16 of 256

`share` is the share of the starts that are lively. Rules are *twins* if swapping left with right, lit
with dark, or both, turns one into the other. They have the same figures here, so they share a row,
under the smallest of them.

| Try | To |
|-|-|
| `tmp/main compare 30 --rules 30,45,110` | compare only these, without their other twins |
| `tmp/main compare 20 --lively 100` | set the bar, from 2 to 1,000,000,000 |
| `tmp/main compare 20 --sort beat` | rank first by the longest `beat` or `lead-in` |
| `tmp/main compare 20 --all` | list every row, still ranked |
| `tmp/main compare --help` | see all of a comparison's options |

Then look into one. Its report shows the beats if you give `--sort beat` or `--lively N`:

    $ tmp/main 45 14 --sort beat --top 3
    Rule 45 on a ring of 14 lamps

    Patterns         16,384
    On a cycle       7,268 (44.36%)
    Unreachable      128 (0.78%), such as .#.#.#.#.#.#.#
    End up frozen    0 (0.00%)
    End up sliding   0 (0.00%)
    End up brief     214 (1.30%)
    End up lively    16,170 (98.69%), with a beat of 20 steps or more
    Cycles           16, or 7 with rotations grouped
    Longest period   2,198 steps
    Longest beat     267 steps
    Longest lead-in  312 steps, from .#############

      share  starts  cycles  starts each  period  beat  lead-in    on the cycle   slowest start
     26.83%   4,396       7          628     534   267       47  ...........###  ####.###.#.###
     52.29%   8,568       1        8,568   2,198   157      312  .............#  #########.####
     17.51%   2,870       2        1,435     392    56       96  .......#...#.#  .#####.###.###
      3.35%     550       6  not listed
    100.00%  16,384      16  in all

## Going dark
A toy that goes dark for good looks broken. A start ends up dark if the cycle that it reaches is just
the pattern with every lamp dark, so a rule that blinks through it doesn't count. Such starts are
counted as frozen too. `--dark` goes with every other option, and adds the line `End up dark` to one
rule's summary, or a column to a comparison:

    $ tmp/main compare 14 --dark --rules 22,30,45,75,86,151
    6 rules on a ring of 14 lamps, with 16,384 patterns
    Lively means a beat of 20 steps or more

    rule   share  lively  brief  sliding  frozen    dark  longest beat  longest lead-in  twins
      45  98.69%  16,170    214        0       0       0           267              312  75
      30  84.33%  13,818  2,548       14       4       2           102              127  86
      22   0.00%       0    616       14  15,754  15,752            12               25  -
     151   0.00%       0    616       14  15,754       0            12               25  -

    Rules listed: 6 of 6

Rules 22 and 151 are twins, but where one goes dark, the other ends up all lit. Twins whose dark
counts differ get two rows, each under its own smallest rule, and `--top` counts both. Mirror images
always have the same count. The count plays no part in the ranking.

## Exit codes
| Code | Means |
|-|-|
| 0 | the whole report, or the help, was written |
| 2 | an argument was wrong |
| 3 | the report couldn't be written |
| 101 | one of its own checks failed, or the help couldn't be written |
| 102 | memory ran out. It says so, and the report is missing or cut short |
| 141 | its reader stopped early, as `head` does. It says nothing |

## Time and memory
On 30 lamps and four cores with AVX-512, half the rules took under 0.05 s and the slowest about 0.5.
None of the 256 used more than 140 MiB, which is 1.1 bits per pattern. On 31 and 32 lamps, none took
over 1.6 s or 330 MiB. Those are for the default report, and `--all` takes up to 440 MiB. Without
AVX-512 it takes nearly twice as long.

A comparison maps one rule at a time, and just one of each set of twins, which makes 88 for all 256.
On four cores with AVX-512, that takes roughly 2 to 5 s and 170 MiB on 30 lamps, and 5 to 11 s and
400 MiB on 32. The times vary from machine to machine, and from run to run.

On any ring, with up to four cores, memory peaks at no more than four bits per pattern plus 8 MiB for
one rule with ten rows or fewer, 15 MiB for one rule's `--all` or any comparison, or 30 MiB for one
rule with a larger `--top`. Each further core may add up to about 2 MiB.

## How it works
Rotated starts have rotated fates, so the program follows just one pattern of each set of rotations, called a
necklace (src/names.stet), 32 at a time. It marks in bitmaps those that some pattern steps to
(src/census.stet), and then peels away the ones that aren't on a cycle. It does that in one of two
ways, which both store only a small part of the ring.

- **If many patterns are unreachable,** it peels up to 30 layers at once, by marking where the
  necklaces are after that many steps (src/leap.stet). What's left is the core (src/core.stet).
- **If few are,** the necklaces form long chains, and each is walked and then peeled as one link
  (src/legs.stet, src/chains.stet). Cycles that no such link is on are found by a search
  (src/strays.stet).

Either is peeled until only cycles remain (src/peel.stet), and put back in reverse to give each
necklace its cycle and its lead-in (src/fates.stet). The results are added up (src/survey.stet),
checked (src/findings.stet) and printed (src/report.stet).

## What's proved
These hold for every rule and ring. They're about parts of the program: the code that finds the
cycles, counts their starts and carries the figures to the screen is [only tested](#whats-only-tested).
None says that a run ends, or ends without an error.

Steps and patterns:
- A step does to every lamp what the rule says, also where the ring closes (src/ring.stet). So do the
  quicker steps of the busiest loops, which also rotate the pattern by a place (src/drift.stet).
- A rotated start goes through the same patterns, rotated (src/symmetry.stet).
- A pattern that's marked as unreachable has no predecessor (src/ancestry.stet). That every such
  pattern is marked and counted is only tested.
- A pattern's drawing shows just its lit lamps as `#` (src/ring.stet).

Each cycle that's listed:
- Its period and its beat are the shortest ones, and its count of rotated copies is right
  (src/cycle.stet, src/legs.stet). For the cycles that aren't listed, which count in the totals too,
  that's only tested.
- Ungrouping it gives each copy once, with the same period and beat, and an equal share of the starts
  (src/group.stet).

Kinds of start:
- Given its right period and beat, a cycle is called frozen just if a step leaves it alone, sliding
  just if a step only rotates it, and lively just if it isn't back, in place or rotated, before the bar
  (src/liveliness.stet).
- A rule's frozen, sliding, brief and lively starts add up to all the starts that were counted
  (src/totals.stet). That each is counted for the right kind is only tested.
- If the all-dark pattern doesn't stay dark, the dark count is 0 (src/atlas.stet). Any other dark
  count is only tested.

Twins:
- Swap a start in the way that turns a rule into its twin. Under the twin, it repeats after just the
  same steps, in place or rotated. It's all dark just when the first start is all dark, or all lit if
  lit and dark were swapped (src/proofs/twins.stet). That twins' reports then have the same figures is
  only tested.
- Gathering rules into rows loses none and adds none, and only twins share a row (src/twins.stet).
  Twins also aren't spread over two rows, but that rests on an unproved check finding every twin.
  Reading `--rules`, and listing each rule once and in order, are only tested.
- `--dark` takes a row's first rule's dark and all-lit counts, and gives each twin the one that applies
  to it. It splits the row only if they differ, and that loses no rule, adds none and changes no other
  figure (src/comparison.stet).

## What's checked on every run
If one of these fails, the program stops with an error. The first three checks are themselves proved
to let nothing wrong through, and a row can't be made without passing its own (src/row.stet).

- Each row's period and beat are the shortest ones for the pattern that's drawn, and its count of
  cycles is right. The longest period and the longest beat each belong to a real cycle, in a summary
  or a comparison. That no cycle has a longer one is only tested.
- Each slowest start that's shown takes just the stated lead-in to reach its cycle, which in a row is
  the one that's drawn. A row counts at least the patterns on its cycle and on that lead-in, and shows
  `-` only if it counts no start off the cycle. That no start takes longer is only tested, and so is a
  comparison's longest lead-in, for which no start is shown.
- The unreachable pattern that's shown has no predecessor.
- The cycle whose starts are counted as dark is just the all-dark pattern, or for a twin that swaps lit
  with dark, just the all-lit one.
- Where it takes a shortcut along a chain of necklaces, the chain really ends there. The proof of the
  periods relies on this.
- Each necklace that's looked up among the stored ones is really there.
- The starts of all the groups add up to exactly the number of patterns, also for each rule that a
  comparison maps, and a group's starts divide evenly among its copies. This wouldn't notice starts
  that were counted for the wrong group.
- The rows of one rule's `--all` have to add up to the summary's starts, cycles, patterns on a cycle
  and starts of each kind, grouped or not. This check comes after the rows are printed.

## What's only tested
Which cycles there are, how many starts reach each, which lead-in, period and beat are the longest,
how many patterns are unreachable, the rankings, the printed text and the bound on memory.

| Where | Rings | Checks |
|-|-|-|
| src/*.tests | every rule up to 8 lamps, and a sample up to 12 | whole maps, against a plain version that follows every start. Each way of peeling is also tried by itself, and the printed report and comparison on a sample |
| test/middling.stet | every rule on 13 to 17 lamps, and 12 rings of 21 to 24 | the summary and the rows, against such a version: every group, and the leading rows in each order and ungrouped, with beats and without. The dark count too |
| test/large.stet | four rules on 28 lamps | the summary, the dark count and up to 10,000 leading rows, by starts and by beat, against a plain version that follows every necklace |
| test/full_size.stet | every rule on 30 lamps | the unreachable patterns, by another method. The same figures as the rule's mirror image and its inverse. The same totals from `--all`, if the rule loses few patterns and has at most 200,000 groups |
| test/comparison.stet | every rule on 30 lamps | a comparison of them all, with `--dark` and without, against each rule's own report |
| test/run.sh | about 30 runs on 29 to 32 lamps | known figures, and checksums of an earlier version's reports |
| test/memory.stet | every rule on 29 lamps, and the hungriest on 30 to 32 or with long listings, and comparisons on 28, 30 and 32 | a peak of at most four bits per pattern in resident memory |
| test/extra_memory.stet | every rule on 19 to 26 lamps, the hungriest with long listings, and comparisons | a peak of at most four bits per pattern plus 8, 15 or 30 MiB, on at most four of the machine's cores |
| slow/every_rule.stet | every rule on every ring | as test/middling.stet up to 24 lamps, and as test/full_size.stet above. Each as test/comparison.stet too |
| slow/large_rings.stet | every rule on 25 lamps, 13 rules on 30, and two each on 31 and 32 | as test/large.stet |

For other rings of more than 24 lamps, no test works out each cycle's starts by itself. The scripts
only try the vector code that the machine picks. Times were measured by hand, and so was the memory
that further cores add, with up to 64 threads sharing four cores.

Run the scripts in test/ with `stet test --thorough --scripts`, which takes about a minute. Without
`--thorough` they take several minutes. Those in slow/ take about six each and up to 5 GB, and have
to be run by hand, as in:

    stet build && stet build slow/every_rule.stet -o tmp/every_rule
    PROGRAM=tmp/main tmp/every_rule
