#!/bin/sh
# Tests the output and exit codes of the built program, $PROGRAM. It runs in an empty folder.
set -eu
. "$(dirname "$0")/helpers.sh"

expect_text() {
  grep -qF -- "$2" "$1" || { echo "expected '$2' in $1, but got: $(cat "$1")"; exit 1; }
}

printf 'M\nF\nG\nAnn: child of M and F\nBob: child of M and G\n' > tree
echo 'sibling = parent.child' > terms
cat > expected <<'END'
sibling of Ann: 1 person
  Bob (half)
    Ann > parent M > child Bob  [Ann and Bob are half siblings]
END
echo 'sibling of Ann' | expect_exit 0 "$PROGRAM" tree terms
diff expected out

echo 'A: child of A' > loop
expect_exit 1 "$PROGRAM" loop terms -q 'sibling of A'
expect_text err 'A is their own ancestor'

expect_exit 2 "$PROGRAM" missing
expect_text err 'no such file or folder'
