#!/bin/sh
# Tests the output and exit codes of the built program, $PROGRAM. It runs in an empty folder.
set -eu

# Runs a command, saves what it prints in the files out and err, and checks its exit code.
expect_exit() {
  expected_code=$1
  shift
  code=0
  "$@" > out 2> err || code=$?
  if [ "$code" != "$expected_code" ]; then
    echo "$*: expected exit code $expected_code, but got $code: $(cat err)"
    exit 1
  fi
}

expect_text() {
  grep -qF -- "$2" "$1" || { echo "expected '$2' in $1, but got: $(cat "$1")"; exit 1; }
}

printf '1 Pick\n|\n2 Place\n' > in
printf '1 Pick\n2 Place\n\nNo steps compete.\n' > expected
expect_exit 0 "$PROGRAM" in
diff expected out

printf '1\n|\n----\n|  |\n2  3\n|  |\n====\n|\n4\n' > mismatch
expect_exit 3 "$PROGRAM" mismatch
expect_text err 'mismatch:7:1: this double bar would wait forever'

printf '1\n|\n=========\n|       |\n2 [a]   3 [a]\n|       |\n=========\n|\n4\n' > clash
expect_exit 1 "$PROGRAM" < clash
expect_text out 'a: step 2 (line 5) and step 3 (line 5)'

expect_exit 2 "$PROGRAM" missing
expect_text err 'no such file or folder'

expect_exit 0 "$PROGRAM" --help
expect_text out usage
