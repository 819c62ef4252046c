#!/bin/sh
# Runs the built program, $PROGRAM, on long tables, the largest amount of water and a fine curve.
set -eu

awk 'BEGIN {
  print "concentration,drop"
  for (i = 0; i <= 100000; i++) printf "%.3f,%.6f\n", i / 500, i / 10000 + (i / 40000) ^ 2
}' > sugar.csv
printf 'concentration,drop\n0,0\n10,6\n' > salt.csv
temperatures=$(awk 'BEGIN { for (i = 0; i < 10000; i++) printf "%.3f\n", -i / 500 }')

code=0
"$PROGRAM" --water 9223372036854775.807 --sugar 2e15 1 --sugar 1e14 1.9 --salt 1e13 \
  --sugar-table sugar.csv --salt-table salt.csv $temperatures > out 2> err || code=$?

# The sugar table ends with a drop of 16.25, where the salt adds 0.5479.
test "$code" = 1
test "$(wc -l < out)" -eq 10003
test "$(grep -c 'refused: below -16.797 °C the sugar' out)" -eq 1601
grep -q 'refused 1,601 temperatures' err

awk 'NR > 3 && $2 != "-" { if ($2 < ice) exit 1; ice = $2 } END { if (ice == 0) exit 1 }' out

# Every share that can be asked for, after an aim. Listing its amount gives the same rows.
shares=$(awk 'BEGIN { for (i = 1; i < 10000; i++) printf "--frozen %.2f\n", i / 100 }')
huge='--water 9223372036854775.807 --sugar 2e15 1 --salt 1e13'
tables='--sugar-table sugar.csv --salt-table salt.csv'
code=0
"$PROGRAM" $huge $tables --aim 72 -14 1.9 $shares > out 2> err || code=$?
test "$code" = 1
test "$(wc -l < out)" -eq 10004

code=0
"$PROGRAM" $huge $tables --sugar "$(awk 'NR == 1 { print $2 }' out)" 1.9 -14 $shares \
  > listed 2> listed_err || code=$?
test "$code" = 1
tail -n +2 out | cmp - listed
cmp err listed_err

awk 'NR == 5 && $4 != "72.00" { exit 1 }
  NR > 5 && $1 != "-" { if ($1 > last || $4 < (NR - 5) / 100) exit 1; last = $1; answered++ }
  END { if (answered < 7200) exit 1 }' out

# The same on a scale, which rounds that amount up to 2 steps.
code=0
"$PROGRAM" $huge $tables --aim 72 -14 1.9 --scale 700000000000000.001 $shares > out 2> err \
  || code=$?
test "$code" = 1
test "$(head -n 1 out)" = 'Add 1400000000000000.002 g of sugar with factor 1.9'

code=0
"$PROGRAM" $huge $tables --sugar 1400000000000000.002 1.9 -14 $shares > listed 2> listed_err \
  || code=$?
test "$code" = 1
tail -n +2 out | cmp - listed
cmp err listed_err

# A step that's too coarse gets it refused, with the amount that's advised without a scale.
amount=$("$PROGRAM" $huge $tables --aim 72 -14 190 | awk 'NR == 1 { print $2 }')
code=0
"$PROGRAM" $huge $tables --aim 72 -14 190 --scale 9e15 > out 2> err || code=$?
test "$code" = 1
test ! -s out
grep -qF "Without --scale, the amount would be $amount g" err

# In scientific format it's the same table: it gives the same curve, and can't be the salt's too.
awk -F, 'NR == 1 { print; next } { printf "%.8E,%.8E\n", $1, $2 }' sugar.csv > scientific.csv
mix='--water 600 --sugar 150 1 --salt 3 -3 -5 -12'
"$PROGRAM" $mix --sugar-table sugar.csv --salt-table salt.csv > plain
"$PROGRAM" $mix --sugar-table scientific.csv --salt-table salt.csv > out
cmp plain out

code=0
"$PROGRAM" $mix --sugar-table sugar.csv --salt-table scientific.csv > out 2> err || code=$?
test "$code" = 2
test ! -s out
grep -q 'have the same rows' err
