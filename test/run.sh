#!/bin/sh
# Tests the output and exit codes of the built program, $PROGRAM. It runs in an empty folder.
set -eu

# Runs a command, saves what it prints in the files out and err, and checks its exit code.
expect_exit() {
  expected_code=$1
  shift
  code=0
  "$@" > out 2> err || code=$?
  if [ "$code" != "$expected_code" ]; then
    echo "$*: expected exit code $expected_code, but got $code: $(cat err)"
    exit 1
  fi
}

expect_text() {
  grep -qF -- "$2" "$1" || { echo "expected '$2' in $1, but got: $(cat "$1")"; exit 1; }
}

# The example in README.md.
example=$(dirname "$0")/../example
expect_exit 1 "$PROGRAM" "$example/steps.txt" "$example/trace.txt"
diff "$example/report.txt" out

cp "$example/steps.txt" steps
expect_exit 1 "$PROGRAM" --format additions steps - < "$example/trace.txt"
cat out >> steps
expect_exit 0 "$PROGRAM" steps "$example/trace.txt"
expect_text out "covered-input: link doesn't declare gen/rates.h"
expect_text out 'unused-input'

expect_exit 2 "$PROGRAM" steps missing
expect_text err 'no such file or folder'

# A report that's lost mustn't pass for one with no problem.
if [ -w /dev/full ]; then
  expect_exit 3 sh -c '"$PROGRAM" steps "$1" > /dev/full' sh "$example/trace.txt"
  expect_text err 'the output is incomplete'
fi

expect_exit 0 "$PROGRAM" --help
expect_text out usage
