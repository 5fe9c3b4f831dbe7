# What the scripts share. This has no #! line, so it isn't run as a test.

# Takes an exit code and a command. Runs it, saves what it prints in the files out and err, and checks
# that it exits with that code.
expect_exit() {
  expected_code=$1
  shift
  code=0
  "$@" > out 2> err || code=$?
  if [ "$code" != "$expected_code" ]; then
    echo "$*: expected exit code $expected_code, but got $code: $(cat err)"
    exit 1
  fi
}

# Takes the place of a question that needs too many paths, such as "line 1", and then the program's
# arguments.
expect_refused() {
  place=$1
  shift
  expect_exit 1 timeout 30 "$PROGRAM" "$@"
  grep -q "^kin: $place: .*too many paths" err
}

# Takes a number of generations, and prints them below A0 and B0. Each is a brother and a sister who
# have the next two together, so each doubles the paths that lead to the top.
sibling_couples() {
  awk -v count="$1" 'BEGIN {
    for (g = 1; g <= count; g++) {
      printf "A%d: child of A%d and B%d\nB%d: child of A%d and B%d\n", g, g - 1, g - 1, g, g - 1, g - 1
    }
  }'
}
