#!/bin/sh
# Large puzzles get the answers that are known for them. Add a case here if it has a published count
# or a saved output.
set -eu

# Prints a puzzle of $1 rows and $2 columns that has no clues.
blank() {
  awk -v rows="$1" -v columns="$2" 'BEGIN {
    for (r = 0; r < rows; r++) { for (c = 0; c < columns; c++) printf "."; print "" }
  }'
}

# Checks the count of the puzzle on standard input.
expect_count() {
  got=$("$PROGRAM" count | sed -n 's/^loops: //p' | tr -d ,)
  [ "$got" = "$1" ] || { echo "expected $1 loops, but got '$got'"; exit 1; }
}

# These are sequence A140517 of the OEIS.
blank 9 9 | expect_count 27359264067916806101
blank 10 10 | expect_count 988808811046283595068099
blank 11 11 | expect_count 109331355810135629946698361371

# A loop in one row is a choice of two of its 100,001 upright edges.
blank 1 100000 | expect_count 5000050000

# These checksums are of what the program printed before it was tuned.
expect_output() {
  expected=$1
  shift
  got=$("$PROGRAM" "$@" | cksum)
  [ "$got" = "$expected" ] || { echo "the output of '$*' has changed"; exit 1; }
}

blank 13 13 | expect_output '3523796782 80' count
expect_output '2542107257 9067' make 10 18 --seed 1

# In these two, the first clue is too close to another for the estimates to decide.
expect_output '840421198 6434' make 12 12 --seed 4
expect_output '87803032 23766' make 10 36 --seed 9

cat > wide <<'END'
...3221...3..3.2.3...2.3
.3.2.....2.31.1..3..1.32
2.2.2....211..22..32.1..
3.3....2.232211..2...3..
2..2.2...1.1.33.22322.2.
.123.23231...1222....212
322..1212...22211.2..32.
222..1322.2.1.321..223.2
.21.22221.1.3.22..2221.2
.22..222.33.2..2.22...3.
232..32......2222.3.31.2
2...12121..2....2.......
2.22...312...2122.2.32.2
3.2.3.322.32.2....222...
END
expect_output '1213999925 6387' weigh wide
expect_output '2485210779 15046' finish wide --seed 1

cat > widest <<'END'
3...21112212..2.....
233..2.1123.3..2...1
1...1....2..2.32..11
323.2232.31.221..2..
.2....322.0.232..3..
.2.2122....3....1212
.......2.2.2..22222.
..2.1...1223......12
3..232...2.323..210.
2.2...2.......22..0.
21..1..1..3.1..231.3
2....3.00.1..12.10..
..1.2...0.002..22.12
21.02.200..1..102..2
.1..3..1..001..22.1.
2.0223...1..0..21..1
23.21...2...122.101.
22.232..111.2.21.132
.2....2.2..2120.0.22
2.2....2.23...2.2213
END
expect_count 2013704000 < widest
"$PROGRAM" count widest | grep -qx 'nodes: 76,037'
expect_output '2032459100 5607' solve widest
