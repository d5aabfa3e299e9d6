#!/bin/sh
# Audits a build in which 20,000 steps read from a folder that's cleaned away and restored, with the built
# program, $PROGRAM.
set -eu
. "$(dirname "$0")/helpers.sh"
steps=${STEPS:-20000}

awk -v n="$steps" 'BEGIN {
  print "clean read vendor"
  for (h = 0; h < 5000; h++) print "clean delete vendor/" h ".h"
  print "clean delete vendor"; print "restore rename cache vendor"
  for (i = 0; i < n; i++) for (h = 0; h < 5; h++) print "s" i, "read vendor/" (i + 7 * h) % 5000 ".h"
}' > trace

# The arguments are a line for the clean step, and one for each reader.
declare_steps() {
  awk -v n="$steps" -v clean="$1" -v reader="$2" 'BEGIN {
    print "root /work"; print "step restore"; print "  in cache"; print "step clean"; print clean
    for (i = 0; i < n; i++) { print "step s" i; print "  in-tree vendor"; print reader }
  }' > steps
}

# Checks how many additions match the pattern, that there are no more than the total, and that they work.
check_additions() {
  expect_exit 1 "$PROGRAM" steps trace --format additions > additions
  [ "$(grep -c "$1" additions)" = "$steps" ]
  [ "$(grep -c '^  ' additions)" = "$2" ]
  cat additions >> steps
  "$PROGRAM" steps trace > report
}

# With no order declared, the trace's is kept.
declare_steps "" ""
check_additions '^  after restore ' $((steps + 1))

# If the clean step has to follow the restore, every reader goes before it.
declare_steps "after restore" "after restore"
check_additions '^  after s[0-9]' "$steps"

# If the readers have to follow it too, each read is lost.
declare_steps "after restore" "after clean"
expect_exit 1 "$PROGRAM" steps trace > report
[ "$(grep -c '^  lost-read: ' report)" = $((steps * 5)) ]
