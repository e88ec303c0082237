#!/bin/sh
# Follows the first roll of each hint, and has to win. Every hint comes from a new run that's given
# the rolls so far, and the whole run has to take under a second.
set -e

for yard in $(seq 100) -9223372036854775808 9223372036854775807; do
  rolls=
  while
    echo hint | timeout 1 "$PROGRAM" --yard "$yard" --rolls "$rolls" > out ||
      { echo "yard $yard failed or was slow after '$rolls'"; exit 1; }
    letter=$(sed -n 's/^A sure win lies \(.\).*/\1/p' out)
    test -n "$letter"
  do
    rolls=$rolls$letter
  done

  grep -q 'Your class wins!' out || { echo "hints lost yard $yard by '$rolls'"; exit 1; }
done
