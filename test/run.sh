#!/bin/sh
# Tests the built program, $PROGRAM.
set -eu

"$PROGRAM" 30 30 | grep -q 1,073,741,824
