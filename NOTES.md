# Notes

## Rules that must always hold
1. A step does to every lamp what my rule says, also where the ring closes.
2. The counts of starts that reach each cycle add up to exactly the number of possible patterns.
3. Every stated period is the shortest one.
4. A pattern that's called unreachable has no predecessor.
5. Grouping rotated cycles together never changes the totals.
6. The start that's shown for a longest lead-in takes just that long to reach that cycle, and no
   start takes longer.
7. Memory stays at a few bits per pattern, whatever the rule, and however many rules are compared.
   On up to four cores, the peak is at most four bits a pattern plus:
   - 8 MiB for one rule with ten rows or fewer;
   - 15 MiB for one rule's `--all`, or for any comparison;
   - 30 MiB for one rule with a larger `--top`.

   Each further core may add up to about 2 MiB.
8. Every stated beat is the shortest one.
9. A rule's frozen, sliding, brief and lively starts add up to exactly the number of patterns.
10. A comparison gives every rule that it lists, twins included, the figures of that rule's own
    report.
11. Every start that ends up dark is counted as dark, and no other start is.
12. Every option and sort that a comparison's help offers works in a comparison, and every one that
    works there is offered.

## Other rules
- On a ring of one or two lamps, a lamp's two neighbors are the same lamp.
- Mirror images of a cycle aren't grouped with it, unless they're also rotations.
- Patterns are ordered as binary numbers, with a lit lamp as 1. The unreachable pattern that's shown is
  the smallest one, and a group is drawn by its smallest. With `--ungrouped`, a copy is drawn by a
  rotation of that, which needn't be the smallest on the copy.
- A row's slowest start is the smallest of its group's, rotated to reach the cycle that's drawn. The
  summary shows it unrotated, for the first group that has the longest lead-in.
- One rule's rows that tie are ranked by more starts, and then by the smaller pattern. With `--all`,
  groups come in the order of their smallest patterns, and a group's copies stay together.
- Compared rules rank by more lively starts, then more brief, then more sliding, then the smaller
  rule. That also breaks the ties of `--sort beat` and `--sort lead-in`.
- Shares are rounded down, so only every pattern is 100.00%. A tiny share is `<0.01%`, not 0.00%.
- One rule's `beat` column is as wide as its heading or the ring's longest beat, even if that row isn't
  listed. A comparison's columns are as wide as their headings or their widest listed entries.
- `End up dark` comes straight after `End up frozen`, even if it's 0 or the dark cycle isn't listed.
- A comparison's first and last lines count rules, twins included, and `--top` counts rows.
- An item of `--rules` is written as RULE is, with no spaces. Order and repeats don't matter. If any
  option is given twice, the last one counts.
- `--top` is at most 100,000, and one rule's `--all` can't be used with `--sort`, since either could
  break rule 7. `--all` is always refused with `--top`. `--rules` and `--sort lively` are refused
  without `compare`, and `--ungrouped`, `--sort starts` and `--sort period` are refused with it.
- `--help` or `-h` gives a comparison's help after `compare`, and otherwise covers both jobs. A
  comparison that refuses a sort names just those that work in one.
- The search for cycles always runs to the end, even once the starts add up.
- Comparing takes no longer than running those rules' reports in turn.
