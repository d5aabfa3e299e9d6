#!/bin/sh
# Audits a large build with the built program, $PROGRAM: 20,000 steps and over a million trace lines.
# Every step appends to one log and depends on the step before it, which is the worst case for chains.
set -eu
. "$(dirname "$0")/helpers.sh"
steps=${STEPS:-20000}

awk -v n="$steps" 'BEGIN {
  print "root /work"; print "ignore /usr"
  for (i = 0; i < n; i++) {
    print "step s" i; print "  in src/" i ".c"; print "  out obj/" i ".o"
    for (h = 0; h < 20; h++) print "  in include/" (i + h * 37) % 3000 ".h"
    if (i % 10 != 0) print "  in obj/" i - 1 ".o"
  }
}' > steps

awk -v n="$steps" 'BEGIN {
  for (i = 0; i < n; i++) {
    s = "s" i
    print s, "read src/" i ".c"
    for (h = 0; h < 20; h++) print s, "read /work/src/../include/" (i + h * 37) % 3000 ".h"
    for (h = 0; h < 25; h++) print s, "read /usr/include/" h ".h"
    print s, "missing src/config.h"
    if (i > 0) print s, "read obj/" i - 1 ".o"
    if (i == 0) print s, "missing obj/" n - 1 ".o"
    print s, "write /tmp/" i; print s, "rename /tmp/" i " obj/" i ".o"
    print s, "write build.log"
  }
}' > trace

# If the tracer dies after the first step, the refusal names every other, however long that is.
grep '^s0 ' trace | expect_exit 2 "$PROGRAM" --all-steps steps - > report 2> refusal
[ ! -s report ]
awk -v n="$steps" 'BEGIN {
  printf "buildaudit: -: not in the trace:"
  for (i = 1; i < n; i++) printf " s%d", i
  print ""
}' | cmp - refusal

expect_exit 1 "$PROGRAM" steps trace --format additions > additions

# Each tenth step lacks one input, and adding that puts the log's writers in order too.
[ "$(grep -c '^  in obj/' additions)" = $((steps / 10 - 1)) ]
[ "$(grep -c '^  ' additions)" = $((steps / 10 - 1)) ]

# What's left is the first step's look at the last step's output, which only a cycle could fix.
cat additions >> steps
expect_exit 1 "$PROGRAM" --all-steps steps trace > report
tail -n 1 report | grep -q '^2 problems in .*, with 2 to fix by hand'
grep -q '^  reversed-order: s0 uses' report
