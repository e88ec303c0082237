#!/bin/sh
# Runs the built program, $PROGRAM, in an empty folder.
set -e

printf 'w\ne\n' | "$PROGRAM" --yard 1 > out
grep -q "Wren's class wins" out

# A line of 10 MB, and one that isn't text, are only lines that it doesn't understand.
{ head -c 10000000 /dev/zero; printf '\n\377\376\nw\r\ne\r\n'; } | "$PROGRAM" --yard 1 > out
grep -q "Wren's class wins" out
test "$(grep -c '^Type n, e, s or w' out)" = 3

# Input that can't be read is an error, and isn't mistaken for quitting.
code=0
"$PROGRAM" --yard 1 < . > out 2> errors || code=$?
test "$code" = 1
test "$(cat errors)" = "snowday: \"standard input\": it's a folder"
test "$(tail -n 1 out)" = 'Which way? (Pushers: 2, needed: 1)'

# Letters that aren't text, and far more than any game has, are only a wrong --rolls.
for rolls in "$(printf 'w\377')" "$(head -c 100000 /dev/zero | tr '\0' w)"; do
  code=0
  "$PROGRAM" --yard 1 --rolls "$rolls" < /dev/null > out 2> errors || code=$?
  test "$code" = 2
  test ! -s out
  grep -q -e --rolls errors
done
