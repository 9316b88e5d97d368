#!/bin/sh
# Tests the built program, $PROGRAM, on a usual comparison, at its largest width and on a full disk.
set -eu

plans='--width 10,20 --parity 2,3,4 --scrub-days 7,30,never --target 1e-6'

"$PROGRAM" $plans > report
grep -q '^Recommended: plan 4, 16 data + 4 parity' report

# The widest stripe with the most parity has odds far too small for a float.
"$PROGRAM" --width 256 --parity 255 --target 1e-300 > widest
grep -Eq 'odds of a loss are at most [1-9]\.[0-9]{2}e-[0-9]{4}\.$' widest

code=0
"$PROGRAM" --width 256 --parity 0,1 --target 1e-9 > unmet || code=$?
test "$code" = 1
grep -q '^No plan is recommended' unmet

if [ -w /dev/full ]; then
  code=0
  "$PROGRAM" $plans > /dev/full 2> complaint || code=$?
  test "$code" = 3
  grep -q 'the report is incomplete' complaint
fi
