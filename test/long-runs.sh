#!/bin/sh
# Tests that the ranges of the built program, $PROGRAM, still hold when many trials make them narrow.
set -eu

# Prints a plan's lower and upper ends on each of five seeds. A sound range misses once in 1000.
ranges() {
  for seed in 1 2 3 4 5; do
    "$PROGRAM" "$@" --trials 5000000 --confidence 99.9 --target 1 --seed "$seed" > report
    awk '$NF == "meets" { print $(NF - 2), $(NF - 1) }' report
  done
}

# With no parity, any fault is a loss, and this group expects 0.4 a year. Losses are forced if it has
# to last for 2 years, and are natural for 3.
for years in 2 3; do
  ranges --width 4 --parity 0 --data-tb 4 --drive-tb 1 --failure-percent 4 --damage-rate 0.06 \
    --years "$years" > ends
  cat ends
  awk -v years="$years" '
    BEGIN { exact = 1 - exp(-0.4 * years) }
    $1 <= exact && exact <= $2 && $2 - $1 < 0.004 { held++ }
    END { exit held != 5 }
  ' ends
done

# There's no formula for this plan, but ranges that all hold its odds have to overlap.
ranges --width 10 --parity 2 --scrub-days never > ends
cat ends
awk '
  NR == 1 || $1 > low { low = $1 }
  NR == 1 || $2 < high { high = $2 }
  END { exit !(NR == 5 && low <= high) }
' ends
