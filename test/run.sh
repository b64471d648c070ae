#!/bin/sh
# Tests the output and exit codes of the built program, $PROGRAM. It runs in an empty folder.
set -eu

# Runs a command, saves what it prints in the files out and err, and checks its exit code.
expect_exit() {
  expected_code=$1
  shift
  code=0
  "$@" > out 2> err || code=$?
  if [ "$code" != "$expected_code" ]; then
    echo "$*: expected exit code $expected_code, but got $code: $(cat err)"
    exit 1
  fi
}

expect_line() {
  grep -qE -- "$2" "$1" || { echo "expected '$2' in $1, but got: $(cat "$1")"; exit 1; }
}

echo 'pitching 8 0s 5000 2ms' > jobs
expect_exit 0 "$PROGRAM" jobs
expect_line out '^pitching +8 +0.000000 +10.000000 +10.000100 '

expect_exit 1 "$PROGRAM" jobs --cores 4
expect_line err 'line 1: the job has more threads'

expect_exit 2 "$PROGRAM" missing
expect_line err 'no such file or folder'

if [ -w /dev/full ]; then
  expect_exit 3 sh -c '"$PROGRAM" jobs > /dev/full'
  expect_line err 'the report is incomplete'
fi

expect_exit 0 "$PROGRAM" --help
expect_line out 'NAME THREADS ARRIVAL BARRIERS WORK'
expect_line out '-d, --decimals N'
