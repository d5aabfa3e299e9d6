#!/bin/sh
# Tests the output and exit codes of the built program, $PROGRAM. It runs in an empty folder.
set -eu
. "$(dirname "$0")/helpers.sh"

expect_text() {
  grep -qF -- "$2" "$1" || { echo "expected '$2' in $1, but got: $(cat "$1")"; exit 1; }
}

# The example in README.md.
example=$(dirname "$0")/../example
expect_exit 1 "$PROGRAM" "$example/steps.txt" "$example/trace.txt" > out
diff "$example/report.txt" out

cp "$example/steps.txt" steps
expect_exit 1 "$PROGRAM" --format additions steps - < "$example/trace.txt" > out
cat out >> steps
expect_exit 0 "$PROGRAM" steps "$example/trace.txt" > out
expect_text out "covered-input: link doesn't declare gen/rates.h"
expect_text out 'unused-input'

expect_exit 2 "$PROGRAM" steps missing 2> err
expect_text err 'no such file or folder'

# A report that's lost mustn't pass for one with no problem.
if [ -w /dev/full ]; then
  expect_exit 3 sh -c '"$PROGRAM" steps "$1" > /dev/full' sh "$example/trace.txt" 2> err
  expect_text err 'the output is incomplete'
fi

expect_exit 0 "$PROGRAM" --help > out
expect_text out usage
