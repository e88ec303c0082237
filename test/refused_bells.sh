#!/bin/sh
# Tries every bell in each yard. A refusal has to name exactly the bells with which that yard
# starts, and every run has to take under a second.
set -e

refusing=0
for yard in $(seq 50) 146 249 -9223372036854775808 9223372036854775807; do
  started= refused=
  for bell in 10 12 14 16 18 20; do
    code=0
    timeout 1 "$PROGRAM" --yard "$yard" --bell "$bell" < /dev/null > out 2> "errors.$bell" ||
      code=$?
    if test "$code" = 0; then
      started="${started:+$started, }$bell"
    elif test "$code" = 2 && test ! -s out; then
      refused="$refused $bell"
    else
      echo "yard $yard failed or was slow with --bell $bell"
      exit 1
    fi
  done

  test -n "$refused" || continue
  refusing=$((refusing + 1))
  choices=$(echo "$started" | sed 's/, \([0-9]*\)$/ or \1/')
  for bell in $refused; do
    expected="snowday: --bell $bell has no sure win here: try $choices (see --help)"
    test "$(cat "errors.$bell")" = "$expected" ||
      { echo "yard $yard starts with $started, but said: $(cat "errors.$bell")"; exit 1; }
  done
done

test "$refusing" -gt 0 || { echo "no yard refused a bell"; exit 1; }
