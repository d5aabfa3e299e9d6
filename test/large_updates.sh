#!/bin/sh
# Audits builds whose steps each update one file with the built program, $PROGRAM, and then again with
# the additions taken. No audit should take more than a few seconds.
set -eu
. "$(dirname "$0")/helpers.sh"
ulimit -t 60

# The smaller size goes first, so that a stall runs out of time before it runs out of memory.
for steps in 1000 "${STEPS:-20000}"; do
  awk -v n="$steps" 'BEGIN { print "root /work"; for (i = 0; i < n; i++) print "step s" i }' > steps
  awk -v n="$steps" 'BEGIN {
    for (i = 0; i < n; i++) { print "s" i, "read db"; print "s" i, "write db" }
  }' > trace

  expect_exit 1 "$PROGRAM" steps trace --format additions > additions
  [ "$(grep -c '^  in db ' additions)" = "$steps" ]
  [ "$(grep -c '^  after s' additions)" = $((steps - 1)) ]
  cat steps additions > fixed
  "$PROGRAM" fixed trace --problems-only > report
  grep -q '^0 problems' report

  # Without the `after` lines, just those are proposed again.
  grep -v '^  after ' fixed > unordered
  expect_exit 1 "$PROGRAM" unordered trace --format additions > again
  grep '^  after ' additions > expected
  grep '^  ' again | cmp - expected
done
