# Notes

## Rules that must always hold
1. A step does to every lamp what my rule says, also where the ring closes.
2. The counts of starts that reach each cycle add up to exactly the number of possible patterns.
3. Every stated period is the shortest one.
4. A pattern that's called unreachable has no predecessor.
5. Grouping rotated cycles together never changes the totals.
6. The start that's shown for a longest lead-in takes just that long to reach that cycle, and no
   start takes longer.
7. Memory stays at a few bits per pattern, whatever the rule, and however many rules are compared.
   On up to four cores, the peak is at most four bits a pattern plus:
   - 8 MiB for one rule with ten rows or fewer;
   - 15 MiB for one rule's `--all`, or for any comparison;
   - 30 MiB for one rule with a larger `--top`.

   Each further core may add up to about 2 MiB.
8. Every stated beat is the shortest one.
9. A rule's frozen, sliding, brief and lively starts add up to exactly the number of patterns.
10. A comparison gives every rule that it lists, twins included, the figures of that rule's own
    report.
11. Every start that ends up dark is counted as dark, and no other start is.
12. Every option and sort that a comparison's help offers works in a comparison, and every one that
    works there is offered.

## Other rules
- A pattern on a cycle counts as a start that reaches it, with a lead-in of 0. A cycle that nothing
  leads into shows `-` for its slowest start.
- A period ends when the very same lamps are lit again. A pattern that only travels around the ring
  isn't frozen, and its period is the whole trip.
- Only rotations are grouped. Mirror images are not.
- On a ring of one or two lamps, a lamp's two neighbors are the same lamp.
- Patterns are ordered as binary numbers, with a lit lamp as 1. A group is drawn by its smallest
  pattern, and the unreachable pattern that's shown is the smallest one.
- With `--ungrouped`, a copy is drawn by a rotation of its group's pattern, which needn't be the
  smallest on that copy.
- A row's slowest start is the smallest of its group's, rotated to reach the cycle that's drawn. The
  summary shows it unrotated, for the first group that has the longest lead-in.
- Rows that tie are ranked by more starts, and then by the smaller pattern. With `--all`, groups come
  in the order of their smallest patterns, and with `--ungrouped` too, a group's copies stay together.
- `--top` is at most 100,000, and one rule's `--all` can't be ranked, not even by `--sort beat`,
  since either could break rule 7.
- Shares are rounded down, so only every pattern is 100.00%. A tiny share is `<0.01%`, not 0.00%.
- The search for cycles always runs to the end, even once the starts add up.
- A beat is the fewest steps, at least one, after which a cycle's pattern is back, in place or
  rotated. A copy has its group's beat.
- A start is frozen if its cycle's period is 1, and sliding if only the beat is. Otherwise it's lively
  if the beat is at or above the bar, and brief if it's below. `--lively` sets the bar, from 2 to
  1,000,000,000, in place of 20.
- A start ends up dark if the cycle that it reaches is just the all-dark pattern, which is such a
  start itself if it stays dark. A cycle that only passes through it doesn't count. Dark starts are
  counted as frozen too.
- `--dark` goes with every other option. It adds `End up dark` after `End up frozen`, even if that's 0
  or the dark cycle isn't listed, or a `dark` column after a comparison's `frozen`. Nothing is ranked
  by it, and it doesn't show beats.
- One rule's report shows beats only with `--lively` or `--sort beat`. The `beat` column is as wide as
  its heading or the ring's longest beat, even if that row isn't listed.
- Rules are twins if swapping left with right, lit with dark, or both, turns one into the other. Those
  that are compared share a row, under the smallest. One that `--rules` doesn't name appears nowhere.
- With `--dark`, twins share a row only if they also have the same dark count, as mirror images always
  do. Otherwise they make two rows, each under its own smallest rule and ranked like any other.
  `--top` counts both.
- An item of `--rules` is written as RULE is, with no spaces. Order and repeats don't matter. If the
  option is given twice, the last list counts, as for any option.
- Compared rules rank by more lively starts, then more brief, then more sliding, then the smaller
  rule. `--sort beat` and `--sort lead-in` first rank by the longest of those. `--all` is ranked too.
- A comparison's first and last lines count rules, twins included, and `--top` counts rows. Each
  column is as wide as its heading or its widest listed entry.
- Comparing takes no longer than running those rules' reports in turn.
- `--rules` and `--sort lively` are refused without `compare`. `--ungrouped`, `--sort starts`,
  `--sort period`, and `--all` together with `--top`, are refused with it.
- `--help` or `-h` after `compare` gives a comparison's help, which says nothing of one rule's rows.
  Otherwise it covers both jobs. A comparison that refuses a sort names just those that work in one.
