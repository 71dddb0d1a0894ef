#!/bin/sh
set -eu
# Runs the built program on the README's examples, and checks each exit code.
examples=$(dirname "$0")/../examples

expect_exit() {
  expected=$1
  shift
  code=0
  "$@" 2> err || code=$?
  if [ "$code" != "$expected" ]; then
    echo "$*: expected exit code $expected, but got $code: $(cat err)" >&2
    exit 1
  fi
}

for job in widening embankment; do
  expect_exit 0 "$PROGRAM" "$examples/$job.txt" > out
  diff "$examples/$job.out" out
done

sed 's/ground 15000 98500/ground 6000 98500/' "$examples/widening.txt" > short
expect_exit 1 "$PROGRAM" < short > out
grep -qxF 'cutfill: station 40000, right: the slope misses the surveyed ground' err
grep -qF 'INCOMPLETE: leaves out 1 of 2 stretches' out

expect_exit 2 "$PROGRAM" missing

if [ -c /dev/full ]; then
  expect_exit 3 "$PROGRAM" "$examples/widening.txt" > /dev/full
  expect_exit 3 "$PROGRAM" short > /dev/full
  grep -qF 'station 40000, right: the slope misses' err
fi
