#!/bin/sh
# Audits listings in a build of 20,000 steps with the built program, $PROGRAM.
set -eu
. "$(dirname "$0")/helpers.sh"
steps=${STEPS:-20000}

# One step lists the folder that all the others fill, and is ordered with none of them.
awk -v n="$steps" 'BEGIN {
  print "root /work"; print "step pack"; print "  in obj"
  for (i = 0; i < n; i++) { print "step s" i; print "  in obj"; print "  out obj/" i ".o" }
}' > steps
awk -v n="$steps" 'BEGIN {
  print "pack read obj"
  for (i = 0; i < n; i++) print "s" i, "write obj/" i ".o"
}' > trace

expect_exit 1 "$PROGRAM" steps trace --format additions > additions
[ "$(grep -c '^extend' additions)" = 1 ]
[ "$(grep -c '^  after s' additions)" = "$steps" ]
cat additions >> steps
"$PROGRAM" steps trace > report

# Now every step lists it too, which makes the most pairs to check. One chain orders them all.
awk -v n="$steps" 'BEGIN { for (i = 1; i < n; i++) { print "extend s" i; print "  after s" i - 1 } }' >> steps
awk -v n="$steps" 'BEGIN { for (i = 0; i < n; i++) print "s" i, "read obj" }' >> trace
"$PROGRAM" steps trace > report
grep -q '^0 problems' report
