#!/bin/sh
# Plays 300 yards, and the two most extreme yard numbers, through to the thaw.
set -e

# Each round of all four directions has a roll that's allowed, and you have at most ten.
for _ in $(seq 10); do printf 'n\ne\ns\nw\n'; done > rolls

for yard in $(seq 300) -9223372036854775808 9223372036854775807; do
  "$PROGRAM" --yard "$yard" < rolls > out
  grep -q '^In April' out || { echo "yard $yard never reached April"; exit 1; }
done
