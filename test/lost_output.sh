#!/bin/sh
# Runs the built program, $PROGRAM, with nowhere to write its output.
set -eu

printf 'concentration,drop\n0,0\n200,16\n' > sugar.csv
printf 'concentration,drop\n0,0\n10,6\n' > salt.csv

# Keeps the exit code in a file, since a pipeline only gives its last command's.
freeze() {
  code=0
  "$PROGRAM" --water 600 --sugar 150 1 --sugar-table sugar.csv --salt-table salt.csv "$@" \
    2> err || code=$?
  echo "$code" > code
}

expect_lost() {
  test "$(cat code)" = 3
  grep -q 'the output is incomplete' err
}

# The reader leaves after one line, of far more than a pipe holds.
freeze $(awk 'BEGIN { for (i = 0; i < 60000; i++) print -40 }') | head -n 1 > first
expect_lost
grep -q 'Initial freezing point' first

# A full disk, where the system has one to offer.
if [ -c /dev/full ]; then
  for asked in -5 -40 --help; do
    freeze "$asked" > /dev/full
    expect_lost
  done
fi
