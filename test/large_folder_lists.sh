#!/bin/sh
# Audits a build of 20,000 steps with the built program, $PROGRAM. Each step has a `temp` folder and
# an `ignore` of its own. It takes a second or two, unless each path is compared with all of those.
set -eu
steps=${STEPS:-20000}

awk -v n="$steps" 'BEGIN {
  print "root /work"
  for (i = 0; i < n; i++) { print "step s" i; print "temp tmp/" i; print "ignore log/" i }
}' > steps
awk -v n="$steps" 'BEGIN {
  for (i = 0; i < n; i++) {
    for (k = 0; k < 25; k++) { print "s" i, "write tmp/" i "/" k; print "s" i, "write log/" i "/" k }
  }
}' > trace

timeout 25 "$PROGRAM" --format json steps trace > report
grep -q "^{\"findings\":\[\],.*\"private_temporary_files\":$((steps * 25))}" report
