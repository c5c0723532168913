# Reviews

## 2027-01-09, at 629d1e1
No bug found.

### For the owner to decide
- **`compare --dark` changes which rules make the list.** The ticket says that the count plays no part
  in the ranking, but a row that's split takes two of the `--top` places. `compare 14` lists 37 rules.
  `compare 14 --dark` lists 27: the rows of 26 and 60 drop off, and rule 62 loses its twins 131 and 145.
  Every figure is right. This is the open question in NOTES.md.
- **`--all` stretches "a few MiB" in rule 7 of NOTES.md.** `240 24 --all` peaks at 15 to 17 MiB, where
  four bits a pattern is 8, and rules 170 and 204 are about the same. No `--all` on 18 or 20 to 27 lamps
  was further over. It hurts nobody, but the rule could allow `--all` about 10, as it does a comparison.

### What was tried
- **Every rule on every ring of 1 to 32 lamps,** against a separate model in Rust that follows every
  necklace. That fills README.md's gap above 24 lamps, for this commit. The whole summary and the
  leading rows in all four orders matched, with `--dark`, several bars, `--ungrouped` and `--top` up to
  100,000. So did `--all` where it has at most 100,000 rows, or 1,500,000 groups above 24 lamps.
  A row's slowest start was compared up to rotation, since the program checks the rest on every run.
- **1,360 comparisons on 1 to 32 lamps,** against that model's figures for each rule, twins included:
  all the rules and random lists with repeats, each sort, and with `--dark` and without. All matched
  byte for byte, and so did the 16 given cases.
- **Time and memory:** every rule on 20 to 28 and 30 to 32 lamps, and with `--top 100000` on 20 to 26
  and 32. None took 2 s. Memory was as README.md and NOTES.md say, give or take 1 MiB, apart from the
  case above. `compare 32 --all --dark` took 11 s, where README.md gives a comparison 5 to 7.
- **About 60 odd command lines,** a full disk, a closed output and a reader that stops early. Each
  got a fair answer or refusal. `STET_CORES` of 1, 3, 16 and 64 gave the same reports, on four cores.

Not tried: a machine without AVX-512.
