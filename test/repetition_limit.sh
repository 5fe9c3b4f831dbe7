#!/bin/sh
# Runs the built program, $PROGRAM, on repetitions that need too many paths, each in its own way.
# None prints any of its answer.
set -eu
. "$(dirname "$0")/helpers.sh"

# 40 generations of brother and sister couples, below a single line of 24,000.
awk 'BEGIN {
  print "L0\nA0: child of L24000\nB0"
  for (i = 1; i <= 24000; i++) printf "L%d: child of L%d\n", i, i - 1
}' > tall
sibling_couples 40 >> tall
echo 'child+ of B0' | expect_refused 'line 1' tall
[ ! -s out ]

# Thousands of long paths are each joined to another long one.
echo 'parent{13}.parent{1000}{12}.parent{1000}{12}.self of A13' | expect_refused 'line 1' tall
[ ! -s out ]

# 20 people who are all married to each other, so that most paths are dropped for turning back.
awk 'BEGIN {
  for (i = 0; i < 20; i++) {
    printf "P%d:", i
    for (j = 0; j < i; j++) printf " married to P%d,", j
    print ""
  }
}' > circle
echo 'spouse++ of P0' | expect_refused 'line 1' circle
[ ! -s out ]

# Writing this out would take more memory than there is.
echo "self$(awk 'BEGIN { for (i = 0; i < 100000; i++) printf "{1000}" }') of P0" |
  expect_refused 'line 1' circle
[ ! -s out ]
