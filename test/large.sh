#!/bin/sh
# Runs the built program, $PROGRAM, on input that is very large or very deep.
set -eu
. "$(dirname "$0")/helpers.sh"

# 10 generations of 20,000 people. Each couple has a son and a daughter, and each marries a neighbor.
awk 'BEGIN {
  for (g = 0; g < 10; g++) for (i = 0; i < 20000; i++) {
    printf "P%d-%d: %s", g, i, i % 2 ? "female" : "male"
    couple = i - i % 2
    if (g) printf ", child of P%d-%d and P%d-%d", g - 1, couple + 1, g - 1, (couple + 2) % 20000
    print ""
  }
}' > wide
"$PROGRAM" wide -q 'cousin = parent.parent.child.child' -q 'cousin of P9-100' > out
printf 'cousin of P9-100: 4 people\n' > expected
printf '  P9-%s (full)\n' 98 99 102 103 >> expected
grep -v '^    ' out | diff expected -

# A cycle through 200,000 generations.
awk 'BEGIN { for (i = 0; i < 200000; i++) printf "P%d: child of P%d\n", i, (i + 1) % 200000 }' > loop
expect_exit 1 "$PROGRAM" loop < /dev/null
grep -q '^kin: loop:1: P0 is their own ancestor' err

# Siblings marry in every generation, so 65,536 paths lead to the same two ancestors.
{ printf 'A0\nB0\n'; sibling_couples 16; } > inbred
"$PROGRAM" inbred -q 'a = parent.parent.parent.parent' -q 'a.a.a.a of A16' > out
[ "$(grep -v '^    ' out | tr -d '\n')" = 'a.a.a.a of A16: 2 people  A0  B0' ]
[ "$(grep -c '^    ' out)" = 65536 ]

# 100,000 terms, each of which uses the one before it twice.
awk 'BEGIN {
  print "t0 = parent"
  for (i = 1; i <= 100000; i++) printf "t%d = t%d or t%d\n", i, i - 1, i - 1
}' > deep
"$PROGRAM" inbred deep -q 't100000 of A1' > out
grep -q '^t100000 of A1: 2 people$' out

# Takes how many paths the answer has, and then the program's arguments.
expect_paths() {
  count=$1
  shift
  timeout 10 "$PROGRAM" "$@" > out
  [ "$(grep -c '^    ' out)" = "$count" ] || { echo "$*: expected $count paths"; exit 1; }
}

# Takes how many headings and paths the grouped answer has, and then the program's arguments.
expect_rows() {
  counts="$1 $2"
  shift 2
  timeout 10 "$PROGRAM" --by-generation "$@" > out
  found="$(grep -c '^  generation ' out) $(grep -c '^      ' out)"
  [ "$found" = "$counts" ] || { echo "$*: expected $counts headings and paths"; exit 1; }
}

# A founder with 100,000 descendants over 16 generations.
awk 'BEGIN { print "P1"; for (i = 2; i <= 100001; i++) printf "P%d: child of P%d\n", i, i / 2 }' > clan
expect_paths 100000 clan -q 'child+ of P1'
expect_paths 100000 clan -q 'child{1..1000} of P1'
expect_rows 16 100000 clan -q 'child+ of P1'

# A single line, which is longer than any count.
awk 'BEGIN { print "P1"; for (i = 2; i <= 3000; i++) printf "P%d: child of P%d\n", i, i - 1 }' > line
expect_paths 499 line -q 'parent+ of P500'
expect_paths 2999 line -q 'parent+ of P3000'
expect_paths 2000 line -q 'parent{1000..} of P3000'

# A heading isn't limited to the numbers that [generation] takes.
expect_rows 2999 2999 line -q 'parent+ or child+ of P1500'
[ "$(grep '^  generation ' out | sed -n '1p;$p' | tr -d '\n')" = \
  '  generation 1499: 1 person  generation -1500: 1 person' ]
