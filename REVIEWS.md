# Reviews
The owner has since settled the three points below. Twins whose dark counts differ keep their two rows,
and rule 7 of NOTES.md now gives exact amounts, for up to four cores.

## 2027-01-09, at 629d1e1
No bug found.

### For the owner to decide
- **`compare --dark` changes which rules make the list.** The ticket says that the count plays no part
  in the ranking, but a row that's split takes two of the `--top` places. `compare 14` lists 37 rules.
  `compare 14 --dark` lists 27: the rows of 26 and 60 drop off, and rule 62 loses its twins 131 and 145.
  Every figure is right. This is the open question in NOTES.md.
- **`--all` stretches "a few MiB" in rule 7 of NOTES.md.** `240 24 --all` peaks at 15 to 17 MiB, where
  four bits a pattern is 8, and rules 170 and 204 are about the same. No `--all` on 18 or 20 to 27 lamps
  was further over. It hurts nobody, but the rule could allow `--all` about 10, as it does a comparison.

### What was tried
- **Every rule on every ring of 1 to 32 lamps,** against a separate model in Rust that follows every
  necklace. That fills README.md's gap above 24 lamps, for this commit. The whole summary and the
  leading rows in all four orders matched, with `--dark`, several bars, `--ungrouped` and `--top` up to
  100,000. So did `--all` where it has at most 100,000 rows, or 1,500,000 groups above 24 lamps.
  A row's slowest start was compared up to rotation, since the program checks the rest on every run.
- **1,360 comparisons on 1 to 32 lamps,** against that model's figures for each rule, twins included:
  all the rules and random lists with repeats, each sort, and with `--dark` and without. All matched
  byte for byte, and so did the 16 given cases.
- **Time and memory:** every rule on 20 to 28 and 30 to 32 lamps, and with `--top 100000` on 20 to 26
  and 32. None took 2 s. Memory was as README.md and NOTES.md say, give or take 1 MiB, apart from the
  case above. `compare 32 --all --dark` took 11 s, where README.md gives a comparison 5 to 7.
- **About 60 odd command lines,** a full disk, a closed output and a reader that stops early. Each
  got a fair answer or refusal. `STET_CORES` of 1, 3, 16 and 64 gave the same reports, on four cores.

Not tried: a machine without AVX-512.

## 2027-01-09, at 948b0e6
No bug found. This review looked where the one above didn't.

### For the owner to decide
- **The fixed amounts in rule 7 of NOTES.md grow with the number of cores.** The rule allows four bits
  a pattern plus a few MiB, or about 10 for a comparison and 25 with `--top 100000`. The reports were
  the same and the extra is small, so it hurts nobody, but the rule could say that its amounts are for
  four cores. These are peaks in MiB, with more cores only simulated, as described below:

  | Command | Four bits a pattern | 4 threads | 16 threads | 64 threads |
  |-|-|-|-|-|
  | `204 26 --all` | 32 | 32 | 40 | 56 |
  | `compare 25` | 16 | 23 | 31 | 43 |
  | `204 24 --top 100000` | 8 | 24 | 37 | 39 |

### What was tried
- **The code for machines without AVX-512,** built by `stet build --no-avx512`. Every rule on every ring
  of 1 to 32 lamps, and a full comparison on each ring, gave the same bytes as the usual build. So did a
  `--dev` build, which uses no vectors, for every rule up to 24 lamps.
- **A release build on 64 threads,** for the same rules, rings and comparisons, with the same result.
  `STET_CORES` can't exceed the machine's cores, so the 16 and 64 above ran on four threads. Here strace
  changed the answer to `sched_getaffinity`, and the 64 threads shared four cores.
- **The long listings,** row by row, against a separate model in C. That's each grouped `--all` that was
  too long for the review above, and 203 ungrouped ones. Each slowest start was stepped to the cycle
  that's drawn. The longest possible, `204 32 --all --ungrouped`, had all 4,294,967,296 rows right, and
  used 112 MiB.
- **Every combination of the options,** for one rule and for a comparison, also shuffled around the
  arguments. Each was accepted or refused as NOTES.md says. Without `--dark`, each gave the same output
  as 037fd23, which came before that option. README.md's four examples match too.
- **Awkward output and interruptions:** a non-blocking pipe, a socket, a terminal, a reader that waits
  two minutes, and repeated stopping and resuming all got the whole report. A file that's cut short,
  even by one byte, gives exit code 3. Ctrl-C ends a run at once. Too little memory gives a message, no
  report and exit code 102, which README.md doesn't list.
- **Speed:** `compare 32` took 9 s, and so did 037fd23's, so the gap from README.md's 5 to 7 doesn't come
  from `--dark`. Without AVX-512 it took 15 s.

Not tried: arm64, an optimized build on x86-64 without AVX2, and more than four real cores.
