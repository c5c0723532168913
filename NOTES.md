# Notes

## Open questions
- **Which rules?** The spec says only "a cell rule". We take the 256 elementary rules, by Wolfram's
  numbers: a lamp is lit or dark, and sees itself and its two neighbors.
- **How large is "about thirty"?** We take rings of 1 to 32 lamps.
- **How many is "a few bits per state"?** We take it to mean at most four, plus a fixed amount that
  doesn't grow with the ring. That's a few MiB, or about 25 with `--top 100000`.
- **How literally is it to "peel away the transient ones"?** We take it that many may go at once, as
  several layers or as a whole chain, and that a cycle which nothing leads into needs no peeling.

## Rules that must always hold
1. A step does to every lamp what my rule says, also where the ring closes.
2. The counts of starts that reach each cycle add up to exactly the number of possible patterns.
3. Every stated period is the shortest one.
4. A pattern that's called unreachable has no predecessor.
5. Grouping rotated cycles together never changes the totals.
6. The start that's shown for a longest lead-in takes just that long to reach that cycle, and no
   start takes longer.
7. Memory stays at a few bits per pattern, whatever the rule.

## Other rules
- A pattern on a cycle counts as a start that reaches it, with a lead-in of 0. A cycle that nothing
  leads into shows `-` for its slowest start.
- A period ends when the very same lamps are lit again. A pattern that only travels around the ring
  isn't frozen, and its period is the whole trip.
- Only rotations are grouped. Mirror images are not.
- On a ring of one or two lamps, a lamp's two neighbors are the same lamp.
- Patterns are ordered as binary numbers, with a lit lamp as 1. A group is drawn by its smallest
  pattern, and the unreachable pattern that's shown is the smallest one.
- With `--ungrouped`, a copy is drawn by a rotation of its group's pattern, which needn't be the
  smallest on that copy.
- A row's slowest start is the smallest of its group's, rotated to reach the cycle that's drawn. The
  summary shows it unrotated, for the first group that has the longest lead-in.
- Rows that tie are ranked by more starts, and then by the smaller pattern. With `--all`, groups come
  in the order of their smallest patterns, and with `--ungrouped` too, a group's copies stay together.
- `--top` is at most 100,000, and `--all` can't be ranked, since either could break rule 7.
- Shares are rounded down, so only every pattern is 100.00%. A tiny share is `<0.01%`, not 0.00%.
