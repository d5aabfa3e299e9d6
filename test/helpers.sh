# What the scripts share. This has no #! line, so it isn't run by itself.

# expect_exit CODE COMMAND... runs the command, and stops the script unless it exits with that code.
expect_exit() {
  expected_code=$1
  shift
  code=0
  "$@" || code=$?
  if [ "$code" != "$expected_code" ]; then
    echo "$*: expected exit code $expected_code, but got $code" >&9
    exit 1
  fi
}

# A caller may send the command's errors to a file, so the complaint goes to a copy of the script's.
exec 9>&2
