# Notes

## Open questions
- **Which rules?** The spec says only "a cell rule". We take the 256 elementary rules, by Wolfram's
  numbers: a lamp is lit or dark, and sees itself and its two neighbors.
- **How large is "about thirty"?** We take rings of 1 to 32 lamps.
- **How many is "a few bits per state"?** We take it to mean at most four, plus a fixed amount that
  doesn't grow with the ring.

## Rules that must always hold
1. A step does to every lamp what my rule says, also where the ring closes.
2. The counts of starts that reach each cycle add up to exactly the number of possible patterns.
3. Every stated period is the shortest one.
4. A pattern that's called unreachable has no predecessor.
5. Grouping rotated cycles together never changes the totals.
6. The start that's shown for a longest lead-in takes just that long to reach that cycle, and no
   start takes longer.
7. Memory stays at a few bits per pattern, whatever the rule.
