#!/bin/sh
# Players remember yard numbers, so no build may give a number another yard, or other replies from
# Wren. If this fails, mend the program: new checksums would take their yards away.
#
# It plays the first thousand yards. The argument, from 1 to 10, asks for more thousands. Then it
# plays the first hundred with each early bell, where a refused yard adds nothing to the checksum.
set -e

for _ in $(seq 10); do printf 'n\ne\ns\nw\n'; done > rolls

# Keeps only the squares of each map and the way that each roll went, so the story can be reworded.
games() {
  yards=$(seq "$1" "$2")
  shift 2
  for yard in $yards; do "$PROGRAM" --yard "$yard" "$@" < rolls 2> errors || test $? = 2; done |
    grep -oE '^  \|.*\||^(You roll|Wren rolls) it [a-z]+'
}

head -n "${1:-1}" <<END |
0 999 346907052 3405173
1000 1999 361834308 3477821
2000 2999 1710687716 3431483
3000 3999 681516307 3516104
4000 4999 4071068279 3474171
5000 5999 1116215529 3465610
6000 6999 880198887 3479722
7000 7999 1580463979 3362433
8000 8999 1115166894 3381523
9000 9999 781386698 3446217
END
  while read -r first last checksum; do
    test "$(games "$first" "$last" | cksum)" = "$checksum" ||
      { echo "a game in yards $first to $last isn't what it was"; exit 1; }
  done

while read -r bell checksum; do
  test "$(games 0 99 --bell "$bell" | cksum)" = "$checksum" ||
    { echo "a game with --bell $bell isn't what it was"; exit 1; }
done <<END
10 182975987 231482
12 2395566658 255291
14 3321043804 277354
16 2736851768 289813
18 1283019819 312483
END
