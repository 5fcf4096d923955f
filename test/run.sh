#!/bin/sh
# Tests the output and exit codes of the built program, $PROGRAM. It runs in an empty folder.
set -eu

# Runs a command, saves what it prints in the files out and err, and checks its exit code.
expect_exit() {
  expected_code=$1
  shift
  code=0
  "$@" > out 2> err || code=$?
  if [ "$code" != "$expected_code" ]; then
    echo "$*: expected exit code $expected_code, but got $code: $(cat err)"
    exit 1
  fi
}

expect_text() {
  grep -qF -- "$2" "$1" || { echo "expected '$2' in $1, but got: $(cat "$1")"; exit 1; }
}

printf 'customer,date,source\nann,2021-01-03,ads\nbob,2020-12-28,ads\n' > signups
printf 'customer,date\nann,2021-01-04\nbob,2021-01-12\n' > activity
expect_exit 0 "$PROGRAM" signups activity --through 2021-01-12
expect_text out '2020-W53          2  50.0%  open'

expect_exit 1 "$PROGRAM" signups missing --through 2021-01-12
expect_text err 'no such file or folder'

if [ -c /dev/full ]; then
  expect_exit 1 sh -c '"$PROGRAM" signups activity --through 2021-01-12 > /dev/full'
  expect_text err 'the output is incomplete'
fi

expect_exit 0 "$PROGRAM" --help
expect_text out usage
