#!/bin/sh
# Runs the built program, $PROGRAM, on rings of full size, where no plain version can keep up.
set -eu

run() {
  arguments="$*"
  "$PROGRAM" "$@" > out
}

expect_line() {
  grep -qE -- "$1" out || { echo "fates $arguments: expected '$1', but got:"; cat out; exit 1; }
}

# A separate program confirmed the figures of these two, by following every pattern one by one.
run 30 30
expect_line '^Unreachable +3,791,692 '
expect_line '^Longest period +374,265 steps'
expect_line '^Longest lead-in +147,781 steps'
expect_line '^100.00% +1,073,741,824 +52  in all$'

run 110 32
expect_line '^Unreachable +3,501,640,134 '
expect_line '^100.00% +4,294,967,296 +374  in all$'

# The largest basin there can be. Rule 90 is linear, so on 32 lamps it reaches a quarter of the
# patterns, and every start is dark after 16 steps.
run 90 32
expect_line '^Unreachable +3,221,225,472 '
expect_line '^100.00% +4,294,967,296 +1 +4,294,967,296 +1 +16  \.{32}  [.#]{32}$'

# Rule 22 also freezes with every other lamp lit, and those two starts aren't dark.
run 22 30 --top 0 --dark
diff - out <<END
Rule 22 on a ring of 30 lamps

Patterns         1,073,741,824
On a cycle       18,123 (<0.01%)
Unreachable      778,508,725 (72.50%), such as ........................#..#.#
End up frozen    931,128,564 (86.71%)
End up dark      931,128,562 (86.71%)
Cycles           945, or 48 with rotations grouped
Longest period   1,070 steps
Longest lead-in  421 steps, from ......#.#.#.#.#..##....#.##.##

  share         starts  cycles    starts each  period  lead-in                    on the cycle                   slowest start
100.00%  1,073,741,824     945  not listed
100.00%  1,073,741,824     945  in all
END

# The most dark starts there can be, and the fewest.
run 90 32 --dark
expect_line '^End up dark +4,294,967,296 \(100.00%\)$'
run 255 32 --dark
expect_line '^End up dark +0 \(0.00%\)$'

# As many groups as there can be. Rule 204 changes nothing, so there's one for each necklace.
run 204 30 --ungrouped
expect_line '^Cycles +1,073,741,824, or 35,792,568 with'

# Cycles that are cut at many waypoints. Rule 45 can be undone on an odd ring, so every
# pattern is on one. Stepping all the way around confirmed the period.
run 45 29
expect_line '^On a cycle +536,870,912 '
expect_line '^Longest period +463,347,935 steps'

# Whole reports, by the checksums of what an earlier version printed. That one stored and peeled
# every necklace. First comes a maker's shortlist, and then the extremes and the other listings.
while read -r expected options; do
  run $options
  [ "$(cksum < out | cut -d ' ' -f 1)" = "$expected" ] || {
    echo "fates $options: the report has changed, and begins:"; head -n 25 out; exit 1
  }
done <<END
1258921146 22 30
2438687562 30 30
1640723522 45 30
1618157325 54 30
3304667898 73 30
4115517502 90 30
3786721473 106 30
3141562982 110 30
3235930727 150 30
2813088191 154 30
3301375496 170 30
2629791625 184 30
1144887941 232 30
1481997610 30 31
2360132029 45 31
2379209499 110 31
1028691587 150 31
733235482  30 32
2391412311 45 32
1450634183 110 32
845777753  150 32
1903752126 0 32
410585682  255 32
3963113705 60 32
4181104228 90 29
336221539  150 30 --all
4173221891 45 29 --all --ungrouped
2724677444 76 30 --top 1000 --sort lead-in
1114400447 106 30 --top 100000 --sort period
END

# Twins share a row only if they're named, however often and in whatever order.
run compare 30 --rules 193,30,2,73,149,30,124,86
diff - out <<END
7 rules on a ring of 30 lamps, with 1,073,741,824 patterns
Lively means a beat of 20 steps or more

rule   share         lively        brief        sliding     frozen  longest beat  longest lead-in  twins
  30  99.96%  1,073,375,745      365,820            195         64        24,951          147,781  86 149
  73  32.18%    345,565,170  725,503,718      2,612,950     59,986           360              271  -
 124   7.74%     83,191,305  990,545,144              0      5,375            59              561  193
   2   0.00%              0            0  1,071,881,325  1,860,499             1                1  -

Rules listed: 7 of 7
END

# Mirror images have the same dark count, so they still share a row.
run compare 24 --rules 22,30,45,106,120 --dark --sort lead-in --top 3
diff - out <<END
5 rules on a ring of 24 lamps, with 16,777,216 patterns
Lively means a beat of 20 steps or more

rule   share      lively      brief  sliding     frozen       dark  longest beat  longest lead-in  twins
  45  60.26%  10,111,584  6,665,618       11          3          0        35,099           53,104  -
  30  99.96%  16,771,572        252       12      5,380      5,378         7,710            9,568  -
 106  84.24%  14,133,312        220  103,729  2,539,955  2,539,955         3,356            6,997  120

Rules listed: 4 of 5
END

expect_exit() {
  [ "$(cat code)" = "$1" ] || { echo "$2: expected exit code $1, but got $(cat code)"; exit 1; }
}

# Lists more than a pipe can hold.
list_rows() {
  code=0
  "$PROGRAM" 204 20 --all 2> err || code=$?
  echo "$code" > code
}

# A report that can't be written isn't a success.
if [ -w /dev/full ]; then
  list_rows > /dev/full
  expect_exit 3 "a full disk"
fi

list_rows | head -n 1 > out
expect_exit 141 "a closed pipe"

# A comparison fits in a pipe, so its reader has to be gone before it starts.
compare_rules() {
  code=0
  "$PROGRAM" compare 8 2> err || code=$?
  echo "$code" > code
}

if [ -w /dev/full ]; then
  compare_rules > /dev/full
  expect_exit 3 "a comparison on a full disk"
fi

rm -f pipe
mkfifo pipe
exec 3<> pipe 4> pipe 3<&-
compare_rules >&4
rm pipe
expect_exit 141 "a comparison in a closed pipe"
