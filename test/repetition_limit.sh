#!/bin/sh
# Runs the built program, $PROGRAM, on repetitions that need too many paths, each in its own way.
set -eu

# Takes a tree and a question.
expect_refused() {
  code=0
  echo "$2" | timeout 30 "$PROGRAM" "$1" > out 2> err || code=$?
  [ "$code" = 1 ] || { echo "$1: expected exit code 1, but got $code"; exit 1; }
  grep -q '^kin: line 1: .*too many paths' err
  [ ! -s out ]
}

# 40 generations of brother and sister couples, below a single line of 24,000.
awk 'BEGIN {
  print "L0\nA0: child of L24000\nB0"
  for (i = 1; i <= 24000; i++) printf "L%d: child of L%d\n", i, i - 1
  for (g = 1; g <= 40; g++) {
    printf "A%d: child of A%d and B%d\nB%d: child of A%d and B%d\n", g, g - 1, g - 1, g, g - 1, g - 1
  }
}' > tall
expect_refused tall 'child+ of B0'

# Thousands of long paths are each joined to another long one.
expect_refused tall 'parent{13}.parent{1000}{12}.parent{1000}{12}.self of A13'

# 20 people who are all married to each other, so that most paths are dropped for turning back.
awk 'BEGIN {
  for (i = 0; i < 20; i++) {
    printf "P%d:", i
    for (j = 0; j < i; j++) printf " married to P%d,", j
    print ""
  }
}' > circle
expect_refused circle 'spouse++ of P0'

# Writing this out would take more memory than there is.
expect_refused circle "self$(awk 'BEGIN { for (i = 0; i < 100000; i++) printf "{1000}" }') of P0"
