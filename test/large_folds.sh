#!/bin/sh
# Folds the additions of 20,000 steps with the built program, $PROGRAM. Each audit takes a few
# seconds, unless each step is paired with each other step.
set -eu
. "$(dirname "$0")/helpers.sh"
steps=${STEPS:-20000}

# Declares the steps. Each has its output in one of two folders, by whether its number is even.
declare_steps() {
  awk -v n="$steps" -v even="$1" -v odd="$2" 'BEGIN {
    print "root /work"
    for (i = 0; i < n; i++) { print "step s" i; print "out " (i % 2 ? odd : even) "/" i ".o" }
  }' > steps
}

# Each step reads 20 of the 5,000 headers, in one of two folders.
trace_steps() {
  awk -v n="$steps" -v even="$1" -v odd="$2" 'BEGIN {
    for (i = 0; i < n; i++) {
      for (h = 0; h < 20; h++) print "s" i, "read " (i % 2 ? odd : even) "/" (i + h * 250) % 5000 ".h"
    }
  }' > trace
}

# Checks how many `in-tree` and `in` lines are proposed.
expect_lines() {
  expect_exit 1 timeout 30 "$PROGRAM" --fold 10 --format additions steps trace > additions
  [ "$(grep -c '^  in-tree ' additions)" = "$1" ]
  [ "$(grep -c '^  in ' additions)" = "$2" ]
}

expect_fixed() {
  cat additions >> steps
  timeout 30 "$PROGRAM" steps trace > report
}

# The headers are sources.
declare_steps obj obj
trace_steps inc inc
expect_lines "$steps" 0
expect_fixed

# Each header has its own maker, which every step then has to follow.
declare_steps obj obj
awk 'BEGIN { for (h = 0; h < 5000; h++) { print "step g" h; print "out inc/" h ".h" } }' >> steps
expect_lines "$steps" 0

# A step that follows all the others has an output among the headers.
declare_steps obj obj
printf 'step stamp\nin-tree obj\nout inc/version.h\n' >> steps
expect_lines 0 $((steps * 20))

# Every step writes among the headers, so only one can follow the rest.
declare_steps inc inc
expect_lines 1 $(((steps - 1) * 20))
expect_fixed

# Each half writes among the other's headers, so only one half can follow the other.
declare_steps left right
trace_steps right left
expect_lines $((steps / 2)) $((steps * 10))
