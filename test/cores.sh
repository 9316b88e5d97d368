#!/bin/sh
# Tests that the report of the built program, $PROGRAM, doesn't depend on how the work is shared
# among cores.
set -eu

same_on_any_cores() {
  "$PROGRAM" "$@" > first
  "$PROGRAM" "$@" > second
  cmp first second
  if command -v taskset > /dev/null; then
    one_core=$(taskset -cp $$ | sed 's/.*: //; s/[,-].*//')
    taskset -c "$one_core" "$PROGRAM" "$@" > second
    cmp first second
  fi
}

same_on_any_cores --width 10,20 --parity 2,3,4 --scrub-days 7,30,never --target 1e-6
same_on_any_cores --width 20 --parity 3,6 --per-shelf 1,3 --shelf-percent 1 --shelf-cost 50 \
  --target 1e-6
