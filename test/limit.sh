#!/bin/sh
# Runs the built program, $PROGRAM, on questions that are on either side of the limit on paths.
# After each refusal, the first thing printed is the next question's answer.
set -eu
. "$(dirname "$0")/helpers.sh"

parent_steps() {
  awk -v count="$1" 'BEGIN { while (--count) printf "parent."; print "parent" }'
}

awk 'BEGIN {
  print "blood1 = parent.child"
  for (n = 2; n <= 20; n++) printf "blood%d = blood1 or parent.blood%d.child\n", n, n - 1
}' > terms

{ printf 'A0\nB0\n'; sibling_couples 40; } > inbred
expect_refused 'question 1' inbred terms -q "$(parent_steps 40) of A40" -q 'parent of A40'
[ "$(head -n 1 out)" = 'parent of A40: 2 people' ]

"$PROGRAM" inbred -q "$(parent_steps 20) of A40" > out
[ "$(grep -c '^    ' out)" = 1048576 ]

# A village of 15 couples a generation. The answer would be short, but `except` looks at every path.
awk 'BEGIN {
  for (g = 0; g <= 20; g++) for (i = 0; i < 15; i++) {
    his = (2 * i + g) % 15
    hers = (2 * i + g + 1) % 15
    printf "M%d-%d: married to W%d-%d", g, i, g, i
    if (g) printf ", child of M%d-%d and W%d-%d", g - 1, his, g - 1, his
    printf "\nW%d-%d:", g, i
    if (g) printf " child of M%d-%d and W%d-%d", g - 1, hers, g - 1, hers
    print ""
  }
}' > village
expect_refused 'question 1' village terms -q 'spouse except blood20 of M20-0' -q 'parent of M20-0'
[ "$(head -n 1 out)" = 'parent of M20-0: 2 people' ]

awk 'BEGIN { print "M\nF"; for (i = 0; i < 1000000; i++) printf "C%d: child of M and F\n", i }' > wide
"$PROGRAM" wide -q 'child of M' > out
[ "$(grep -c '^    ' out)" = 1000000 ]

# Even finding out whom this may reach would take a trillion entries.
expect_refused 'question 1' wide terms -q 'blood1.blood1 of C0' -q 'parent of C0'
[ "$(head -n 1 out)" = 'parent of C0: 2 people' ]
