#!/bin/sh
# Runs the built program, $PROGRAM, on grids that are too large for the other tests.
set -eu

# Prints a puzzle of $1 rows and $2 columns that has no clues.
blank() {
  awk -v rows="$1" -v columns="$2" 'BEGIN {
    for (r = 0; r < rows; r++) { for (c = 0; c < columns; c++) printf "."; print "" }
  }'
}

# Checks the count of the puzzle on standard input.
expect_count() {
  got=$("$PROGRAM" count | sed -n 's/^loops: //p' | tr -d ,)
  [ "$got" = "$1" ] || { echo "expected $1 loops, but got '$got'"; exit 1; }
}

# These are sequence A140517 of the OEIS.
blank 9 9 | expect_count 27359264067916806101
blank 10 10 | expect_count 988808811046283595068099
blank 11 11 | expect_count 109331355810135629946698361371

# A loop in one row is a choice of two of its 100,001 upright edges.
blank 1 100000 | expect_count 5000050000

# Sets a puzzle, and then counts it as it is, and with each clue taken out.
check_make() {
  "$PROGRAM" make "$1" "$2" --seed "$3" > made
  "$PROGRAM" make "$1" "$2" --seed "$3" | cmp - made
  expect_count 1 < made
  grep -v '^#' made | tr -d ' ' | tr '\n' / > cells
  clues=$(tr -cd 0-4 < cells | wc -c)
  for n in $(seq $clues); do
    sed "s/[0-4]/./$n" cells | tr / '\n' | "$PROGRAM" count > counted
    if grep -qx 'loops: [01]' counted; then
      echo "make $1 $2 --seed $3: clue $n is spare"
      exit 1
    fi
  done
}

check_make 7 7 1
check_make 11 11 2
check_make 4 60 3
check_make 18 10 4
