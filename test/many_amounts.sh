#!/bin/sh
# Runs the built program, $PROGRAM, with the largest total of water, and its salt, in many parts.
set -eu

printf 'concentration,drop\n0,0\n200,16\n' > sugar.csv
printf 'concentration,drop\n0,0\n10,6\n' > salt.csv
rest='--sugar 2e15 1 --sugar-table sugar.csv --salt-table salt.csv -1 -5 -12'
parts=$(awk 'BEGIN { for (i = 0; i < 10000; i++) print "--water 9e11 --salt 1e9" }')

"$PROGRAM" $parts --water 223372036854775.807 $rest > in_parts
"$PROGRAM" --water 9223372036854775.807 --salt 1e13 $rest > at_once
test "$(wc -l < at_once)" -eq 6
cmp in_parts at_once

# One more milligram is too much.
code=0
"$PROGRAM" $parts --water 223372036854775.808 $rest > out 2> err || code=$?
test "$code" = 2
test ! -s out
grep -q -e '--water adds up to too large an amount' err
