#!/bin/sh
# Audits builds of 20,000 steps that share one `in-tree` with the built program, $PROGRAM. Each takes
# a few seconds, unless each step is paired with each header or with each other step.
set -eu
. "$(dirname "$0")/helpers.sh"
steps=${STEPS:-20000}

# Declares the steps, with the given lines in each. A % stands for the step's number.
declare_steps() {
  awk -v n="$steps" -v lines="$1" 'BEGIN {
    print "root /work"
    count = split(lines, parts, "%")
    for (i = 0; i < n; i++) {
      text = parts[1]
      for (k = 2; k <= count; k++) text = text i parts[k]
      print "step s" i; print text
    }
  }' > steps
}

# Audits a trace, and checks the exit code and how the last line begins.
expect_audit() {
  expect_exit "$2" timeout 30 "$PROGRAM" steps "$1" > report 2>&1
  tail -n 1 report | grep -q "^$3"
}

awk -v n="$steps" 'BEGIN {
  for (i = 0; i < n; i++) {
    for (h = 0; h < 40; h++) print "s" i, "read include/" (i + h * 125) % 5000 ".h"
    print "s" i, "write obj/" i "/a.o"
  }
}' > trace

# Each step reads 40 of the 5,000 headers.
declare_steps 'in-tree include\nout obj/%/a.o'
expect_audit trace 0 '0 problems'
[ "$(wc -l < report)" = 1 ]

# The tree is above every output, one step makes the headers, and another takes all the outputs.
declare_steps 'in-tree .\nexcept obj notes/%\nout-tree obj/%'
awk 'BEGIN {
  print "step link"; print "in-tree obj"; print "step gen"
  for (h = 0; h < 5000; h++) print "out include/" h ".h"
}' >> steps
expect_audit trace 0 '0 problems'

# The headers' maker doesn't declare them, and can't, since it follows a step that has their tree.
declare_steps 'in-tree include\nout obj/%/a.o'
printf 'step tool\nin-tree include\nstep gen\nafter tool\n' >> steps
awk 'BEGIN { for (h = 0; h < 5000; h++) print "gen write include/" h ".h" }' | cat - trace > generated
expect_audit generated 1 '[0-9,]* problems in .*, with 0 to fix by hand'
[ "$(grep -c '^    after gen' report)" = "$steps" ]

# Every step writes into the shared tree without declaring it. Only one can be put before the rest.
declare_steps 'in-tree src'
printf 'step link\nin-tree src\n' >> steps
awk -v n="$steps" 'BEGIN {
  for (i = 0; i < n; i++) { print "s" i, "write src/" i ".o"; print "link read src/" i ".o" }
}' > beside
expect_audit beside 1 '[0-9,]* problems in .*, with 0 to fix by hand'
[ "$(grep -c '^    out ' report)" = 1 ]

# With no `except`, each step waits for every other.
declare_steps 'in-tree .\nout obj/%/a.o'
expect_audit trace 2 'buildaudit: steps:[0-9]*: the declarations have a cycle: s1 before s0 before s1$'
