#!/bin/sh
# Tests the output and exit codes of the built program, $PROGRAM. It runs in an empty folder.
set -eu

# Runs a command, saves what it prints in the files out and err, and checks its exit code.
expect_exit() {
  expected_code=$1
  shift
  code=0
  "$@" > out 2> err || code=$?
  if [ "$code" != "$expected_code" ]; then
    echo "$*: expected exit code $expected_code, but got $code: $(cat err)"
    exit 1
  fi
}

expect_text() {
  grep -qF -- "$2" "$1" || { echo "expected '$2' in $1, but got: $(cat "$1")"; exit 1; }
}

"$PROGRAM" --example > bake.txt
expect_exit 0 "$PROGRAM" bake.txt
expect_text out '2 loaves, ready to cut Sun'
expect_exit 0 "$PROGRAM" bake.txt --hourly
expect_text out 'Yeast'

echo 'busy Sun' >> bake.txt
expect_exit 1 "$PROGRAM" bake.txt
expect_text err 'no plan fits'
test ! -s out

expect_exit 2 "$PROGRAM" missing
expect_text err 'no such file or folder'

expect_exit 0 "$PROGRAM" --help
expect_text out usage

# README.md gives these exit codes for output that's lost.
if [ -w /dev/full ]; then
  expect_exit 3 sh -c '"$PROGRAM" --example > /dev/full'
  expect_exit 101 sh -c '"$PROGRAM" --help > /dev/full'
fi
