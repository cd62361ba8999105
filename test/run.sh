#!/bin/sh
# Tests the output and exit codes of the built program, $PROGRAM. It runs in an empty folder.
set -eu

# Runs a command, saves what it prints in the files out and err, and checks its exit code.
expect_exit() {
  expected_code=$1
  shift
  code=0
  "$@" > out 2> err || code=$?
  if [ "$code" != "$expected_code" ]; then
    echo "$*: expected exit code $expected_code, but got $code: $(cat err)"
    exit 1
  fi
}

expect_text() {
  grep -qF -- "$2" "$1" || { echo "expected '$2' in $1, but got: $(cat "$1")"; exit 1; }
}

printf 'estimate,se,ratio\n0.45,0.10,4.50\n' > good.csv
expect_exit 0 "$PROGRAM" good.csv

printf 'estimate,se,ratio\n0.45,0.10,3.10\n' > bad.csv
expect_exit 1 "$PROGRAM" bad.csv
expect_text out 'Line 2: impossible'

expect_exit 2 "$PROGRAM" missing
expect_text err 'no such file or folder'

expect_exit 2 "$PROGRAM" good.csv --no-such-option

# A report that's lost mustn't look like a verdict.
if [ -w /dev/full ]; then
  expect_exit 3 sh -c '"$PROGRAM" bad.csv > /dev/full'
  expect_text err 'the report is incomplete'
fi

expect_exit 0 "$PROGRAM" --help
expect_text out usage
