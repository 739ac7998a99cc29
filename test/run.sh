#!/bin/sh
# Tests the output and exit codes of the built program, $PROGRAM. It runs in an empty folder.
set -eu

example=$(dirname "$0")/../examples/march.json

# Runs a command, saves what it prints in the files out and err, and checks its exit code.
expect_exit() {
  expected_code=$1
  shift
  code=0
  "$@" > out 2> err || code=$?
  if [ "$code" != "$expected_code" ]; then
    echo "$*: expected exit code $expected_code, but got $code: $(cat err)"
    exit 1
  fi
}

expect_text() {
  grep -qF -- "$2" "$1" || { echo "expected '$2' in $1, but got: $(cat "$1")"; exit 1; }
}

expect_exit 0 "$PROGRAM" "$example"
expect_text out 'Northtrail      300           300'
expect_text out '240  molds in size 42'

expect_exit 0 "$PROGRAM" --json "$example"
mv out plan.json
expect_exit 0 "$PROGRAM" --advance 2027-03-09 --plan plan.json "$example"
sed 's/"ready": "2027-03-11"/"ready": "2027-03-15"/' out > late_truck.json
expect_exit 0 "$PROGRAM" late_truck.json
expect_text out '150       240     -90  molds in size 42'

head -c 200 "$example" > cut.json
expect_exit 1 "$PROGRAM" cut.json

expect_exit 2 "$PROGRAM" missing
expect_text err 'no such file or folder'

if [ -w /dev/full ]; then
  expect_exit 3 sh -c '"$PROGRAM" "$1" > /dev/full' sh "$example"
  expect_text err 'the output is incomplete'
fi

expect_exit 0 "$PROGRAM" --help
expect_text out usage
