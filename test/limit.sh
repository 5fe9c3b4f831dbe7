#!/bin/sh
# Runs the built program, $PROGRAM, on questions that are on either side of the limit on paths.
set -eu

# Takes a tree, a question that needs too many paths, and someone with two parents.
expect_refused() {
  code=0
  timeout 30 "$PROGRAM" "$1" terms -q "$2" -q "parent of $3" > out 2> err || code=$?
  [ "$code" = 1 ] || { echo "$2: expected exit code 1, but got $code"; exit 1; }
  grep -q '^kin: question 1: .*too many paths' err
  [ "$(head -n 1 out)" = "parent of $3: 2 people" ]
}

parent_steps() {
  awk -v count="$1" 'BEGIN { while (--count) printf "parent."; print "parent" }'
}

awk 'BEGIN {
  print "blood1 = parent.child"
  for (n = 2; n <= 20; n++) printf "blood%d = blood1 or parent.blood%d.child\n", n, n - 1
}' > terms

# 40 generations below one couple, each a brother and a sister who have the next two together.
awk 'BEGIN {
  print "A0\nB0"
  for (g = 1; g <= 40; g++) {
    printf "A%d: child of A%d and B%d\nB%d: child of A%d and B%d\n", g, g - 1, g - 1, g, g - 1, g - 1
  }
}' > inbred
expect_refused inbred "$(parent_steps 40) of A40" A40

"$PROGRAM" inbred -q "$(parent_steps 20) of A40" > out
[ "$(grep -c '^    ' out)" = 1048576 ]

# A village of 15 couples a generation. The answer would be short, but `except` looks at every path.
awk 'BEGIN {
  for (g = 0; g <= 20; g++) for (i = 0; i < 15; i++) {
    his = (2 * i + g) % 15
    hers = (2 * i + g + 1) % 15
    printf "M%d-%d: married to W%d-%d", g, i, g, i
    if (g) printf ", child of M%d-%d and W%d-%d", g - 1, his, g - 1, his
    printf "\nW%d-%d:", g, i
    if (g) printf " child of M%d-%d and W%d-%d", g - 1, hers, g - 1, hers
    print ""
  }
}' > village
expect_refused village 'spouse except blood20 of M20-0' M20-0

awk 'BEGIN { print "M\nF"; for (i = 0; i < 1000000; i++) printf "C%d: child of M and F\n", i }' > wide
"$PROGRAM" wide -q 'child of M' > out
[ "$(grep -c '^    ' out)" = 1000000 ]

# Even finding out whom this may reach would take a trillion entries.
expect_refused wide 'blood1.blood1 of C0' C0
