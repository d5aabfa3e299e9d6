#!/bin/sh
# Audits the removal of folders in builds of 20,000 steps with the built program, $PROGRAM.
set -eu
. "$(dirname "$0")/helpers.sh"
steps=${STEPS:-20000}

# One step removes the folder that all the others fill, and one lists it. Nothing is ordered.
awk -v n="$steps" 'BEGIN {
  print "root /work"; print "step clean"; print "step pack"
  for (i = 0; i < n; i++) { print "step s" i; print "  out out/" i "/a.o" }
}' > steps
awk -v n="$steps" 'BEGIN {
  print "clean delete out"
  for (i = 0; i < n; i++) print "s" i, "write out/" i "/a.o"
  print "pack read out"
}' > trace

expect_exit 1 "$PROGRAM" steps trace --format additions > additions
[ "$(grep -c '^  after clean' additions)" = "$steps" ]
[ "$(grep -c '^  after s' additions)" = "$steps" ]
cat additions >> steps
"$PROGRAM" steps trace > report

# Now every step removes one folder and leaves a file of its own there. One chain orders them all.
awk -v n="$steps" 'BEGIN {
  print "root /work"
  for (i = 0; i < n; i++) { print "step s" i; print "  out stage/" i; if (i > 0) print "  after s" i - 1 }
}' > steps
awk -v n="$steps" 'BEGIN {
  for (i = 0; i < n; i++) { print "s" i, "delete stage"; print "s" i, "write stage/" i }
}' > trace
"$PROGRAM" steps trace > report
grep -q '^0 problems' report

# Half the steps remove that folder in turn. The rest, in no order, each find a file missing there.
awk -v n="$steps" 'BEGIN {
  print "root /work"
  for (i = 0; i < n / 2; i++) { print "step s" i; if (i > 0) print "  after s" i - 1; print "step t" i }
}' > steps
awk -v n="$steps" 'BEGIN {
  for (i = 0; i < n / 2; i++) { print "s" i, "delete stage"; print "t" i, "missing stage/" i }
}' > trace
expect_exit 1 "$PROGRAM" steps trace --format additions > additions
[ "$(grep -c '^  after s0 ' additions)" = $((steps / 2)) ]
cat additions >> steps
"$PROGRAM" steps trace > report
