#!/bin/sh
# Tests the output and exit codes of the built program, $PROGRAM. It runs in an empty folder.
set -eu

# Runs a command, saves what it prints in the files out and err, and checks its exit code.
expect_exit() {
  expected_code=$1
  shift
  code=0
  "$@" > out 2> err || code=$?
  if [ "$code" != "$expected_code" ]; then
    echo "$*: expected exit code $expected_code, but got $code: $(cat err)"
    exit 1
  fi
}

expect_text() {
  grep -qF -- "$2" "$1" || { echo "expected '$2' in $1, but got: $(cat "$1")"; exit 1; }
}

printf 'tax,ceiling,regular\nfuta,7000,yes\n' > taxes
printf 'employer,employee,quarter,regular,futa\nacme,ann,Q1,9000,7000\n' > right
printf 'employer,employee,quarter,regular,futa\nacme,ann,Q1,9000,9000\n' > wrong
printf 'employer,employee,regular,futa\nacme,ann,9000,7000\n' > statements

expect_exit 0 "$PROGRAM" taxes right statements
expect_text out '1 employee checked, 0 corrections, 0 unexplained.'

expect_exit 1 "$PROGRAM" taxes wrong statements
expect_text out 'Q1  9,000.00  ->  7,000.00  -2,000.00'

expect_exit 2 "$PROGRAM" taxes missing statements
expect_text err 'no such file or folder'

# A report that was lost mustn't look like one with nothing to correct.
if [ -c /dev/full ]; then
  expect_exit 101 sh -c '"$PROGRAM" taxes right statements > /dev/full'
  expect_text err 'the output is incomplete'
fi

expect_exit 0 "$PROGRAM" --help
expect_text out usage
