#!/bin/sh
# Tests the built program, $PROGRAM.
set -eu

"$PROGRAM" 30 30 | grep -q "Longest period   374,265 steps"
