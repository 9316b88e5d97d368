#!/bin/sh
# Tests that the built program, $PROGRAM, says so when it can't write its help.
set -eu

# Fails unless the last run exited with 3, and gave a reason in one line.
complained() {
  cat complaint
  test "$code" = 3
  test "$(wc -l < complaint)" = 1
  grep -q "^scrub-odds: the help is incomplete: .*$1" complaint
}

for option in --help -h; do
  "$PROGRAM" "$option" > help 2> complaint
  grep -q '^usage: scrub-odds' help
  test ! -s complaint

  code=0
  "$PROGRAM" "$option" >&- 2> complaint || code=$?
  complained 'standard output'

  if [ -w /dev/full ]; then
    code=0
    "$PROGRAM" "$option" > /dev/full 2> complaint || code=$?
    complained 'the disk is full'
  fi
done
