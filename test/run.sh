#!/bin/sh
# Runs the built program, $PROGRAM, on rings of full size, where no plain version can keep up.
set -eu

run() {
  arguments="$*"
  "$PROGRAM" "$@" > out
}

expect_line() {
  grep -qE -- "$1" out || { echo "fates $arguments: expected '$1', but got:"; cat out; exit 1; }
}

# A separate program confirmed the figures of these two, by following every pattern one by one.
run 30 30
expect_line '^Unreachable +3,791,692 '
expect_line '^Longest period +374,265 steps'
expect_line '^Longest lead-in +147,781 steps'
expect_line '^100.00% +1,073,741,824 +52  in all$'

run 110 32
expect_line '^Unreachable +3,501,640,134 '
expect_line '^100.00% +4,294,967,296 +374  in all$'

# The largest basin there can be. Rule 90 is linear, so on 32 lamps it reaches a quarter of the
# patterns, and every start is dark after 16 steps.
run 90 32
expect_line '^Unreachable +3,221,225,472 '
expect_line '^100.00% +4,294,967,296 +1 +4,294,967,296 +1 +16  \.{32}  [.#]{32}$'

# As many groups as there can be. Rule 204 changes nothing, so there's one for each necklace.
run 204 30 --ungrouped
expect_line '^Cycles +1,073,741,824, or 35,792,568 with'

# Cycles that are long enough to be fetched ahead. Rule 45 can be undone on an odd ring, so every
# pattern is on one. Stepping all the way around confirmed the period.
run 45 29
expect_line '^On a cycle +536,870,912 '
expect_line '^Longest period +463,347,935 steps'

# A report that can't be written isn't a success.
if [ -w /dev/full ] && "$PROGRAM" 204 16 --all > /dev/full 2> err; then
  echo "the report was lost, but the exit code was 0"
  exit 1
fi
