#!/bin/sh
# Follows the first roll of each hint, and has to win. Every hint comes from a new run that's given
# the rolls so far, and the whole run has to take under a second.
set -e

# The arguments are the options that choose the game.
follow_hints() {
  rolls=
  while
    echo hint | timeout 1 "$PROGRAM" "$@" --rolls "$rolls" > out ||
      { echo "$* failed or was slow after '$rolls'"; exit 1; }
    letter=$(sed -n 's/^A sure win lies \(.\).*/\1/p' out)
    test -n "$letter"
  do
    rolls=$rolls$letter
  done

  grep -q 'Your class wins!' out || { echo "hints lost $* by '$rolls'"; exit 1; }
}

for yard in $(seq 100) -9223372036854775808 9223372036854775807; do
  follow_hints --yard "$yard"
done

# These yards have a sure win with every bell.
for yard in 1 2 3 4 5 6 16 31 108 127; do
  for bell in 10 12 14 16 18; do follow_hints --yard "$yard" --bell "$bell"; done
done
