#!/bin/sh
# Tests the output and exit codes of the built program, $PROGRAM. It runs in an empty folder.
set -e
set -u

# Runs a command, saves what it prints in the files out and err, and checks its exit code.
expect_exit() {
  expected_code=$1
  shift
  code=0
  "$@" > out 2> err || code=$?
  if [ "$code" != "$expected_code" ]; then
    echo "$*: expected exit code $expected_code, but got $code: $(cat err)"
    exit 1
  fi
}

expect_text() {
  grep -qF -- "$2" "$1" || { echo "expected '$2' in $1, but got: $(cat "$1")"; exit 1; }
}

mkdir -p rib/slices rib/outlines rib/damage
echo 'P2 2 2 255  200 200 100 0' > rib/slices/1.pgm
echo 'P2 2 2 1  1 1 1 1' > rib/outlines/1.pgm
echo 'P2 2 2 1  0 0 0 1' > rib/damage/1.pgm
expect_exit 0 "$PROGRAM" profile rib --cutoffs 50,150
expect_text out 'whole rib     25.0  100.0  66.7    33.3'

expect_exit 1 "$PROGRAM" profile missing --cutoffs 50
expect_text err 'no such file or folder'

expect_exit 2 "$PROGRAM" profile rib
expect_text err '--cutoffs is needed'

expect_exit 0 "$PROGRAM" --help
expect_text out usage

if [ -w /dev/full ]; then
  expect_exit 3 sh -c '"$PROGRAM" profile rib --cutoffs 50 --csv rings > /dev/full'
  expect_text err 'the output is incomplete'
fi
