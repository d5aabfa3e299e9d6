#!/bin/sh
# Audits replaced links and folders that come back, in builds of 20,000 steps, with the built program,
# $PROGRAM.
set -eu
. "$(dirname "$0")/helpers.sh"
steps=${STEPS:-20000}

# Each step in a chain points one link at its own headers, and reads five of them.
awk -v n="$steps" 'BEGIN {
  print "root /work"
  for (i = 0; i < n; i++) { print "step s" i; if (i > 0) print "  after s" i - 1 }
}' > steps
awk -v n="$steps" 'BEGIN {
  for (i = 0; i < n; i++) {
    print "s" i, "delete asm"; print "s" i, "write asm"
    for (h = 0; h < 5; h++) print "s" i, "read asm/" h ".h"
  }
}' > trace

expect_exit 1 "$PROGRAM" steps trace --format additions > additions
[ "$(grep -c '^  in asm/' additions)" = $((steps * 5)) ]
[ "$(grep -c '^  ' additions)" = $((steps * 5)) ]
cat additions >> steps
"$PROGRAM" steps trace > report

# One step moves the sources away, reads them and puts them back. Then each other step reads one.
awk -v n="$steps" 'BEGIN {
  print "root /work"; print "step pack"
  for (i = 0; i < n; i++) { print "step s" i; print "  in src/" i ".c" }
}' > steps
awk -v n="$steps" 'BEGIN {
  print "pack rename src app"
  for (i = 0; i < n; i++) print "pack read app/" i ".c"
  print "pack rename app src"
  for (i = 0; i < n; i++) print "s" i, "read src/" i ".c"
}' > trace

expect_exit 1 "$PROGRAM" steps trace --format additions > additions
[ "$(grep -c '^  in src/' additions)" = "$steps" ]
[ "$(grep -c '^  after pack ' additions)" = "$steps" ]
[ "$(grep -c '^  ' additions)" = $((steps * 2)) ]
cat additions >> steps
"$PROGRAM" steps trace > report
