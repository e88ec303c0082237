#!/bin/sh
# Runs the built program, $PROGRAM, in an empty folder.
set -e

printf 'w\ne\n' | "$PROGRAM" --yard 1 > out
grep -q "Wren's class wins" out

# A line of 10 MB, and one that isn't text, are only lines that it doesn't understand.
{ head -c 10000000 /dev/zero; printf '\n\377\376\nw\r\ne\r\n'; } | "$PROGRAM" --yard 1 > out
grep -q "Wren's class wins" out
test "$(grep -c '^Type n, e, s or w' out)" = 3
