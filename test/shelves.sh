#!/bin/sh
# Tests that the built program, $PROGRAM, keeps rare losses visible with shelves, and does so quickly.
set -eu

# Reads a report that has this many plans, and fails unless every upper end is within 1.5 times its
# lower end. The odds can be too small for awk's floats, so their exponents are taken apart.
all_narrow() {
  awk -v plans="$1" '
    $NF == "meets" {
      split($(NF - 2), low, "e")
      split($(NF - 1), high, "e")
      if (high[1] * 10 ^ (high[2] - low[2]) <= 1.5 * low[1]) narrow++; else print
    }
    END { exit narrow != plans }
  '
}

# These 168 plans have a second each, and take about 2 s in all.
started=$(date +%s)
for percent in 0.001 5; do
  "$PROGRAM" --width 7,23,40 --parity 0,2,3,6 --per-shelf 1,2,3,4,6,7,40 \
    --shelf-percent "$percent" --shelf-cost 50 --target 1 > report
  all_narrow 84 < report
done
test $(($(date +%s) - started)) -lt 168

"$PROGRAM" --width 256 --parity 3,128,255 --per-shelf 1,3,100,256 \
  --shelf-percent 5 --shelf-cost 50 --target 1 > widest
all_narrow 12 < widest
