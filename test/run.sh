#!/bin/sh
# Tests the output and exit codes of the built program, $PROGRAM. It runs in an empty folder.
set -e
. "$(dirname "$0")/expect.sh"

# Runs a command, saves what it prints in the files out and err, and checks its exit code.
expect_exit() {
  expected_code=$1
  shift
  code=0
  "$@" > out 2> err || code=$?
  if [ "$code" != "$expected_code" ]; then
    echo "$*: expected exit code $expected_code, but got $code: $(cat err)"
    exit 1
  fi
}

expect_exit 0 "$PROGRAM" plan 3
expect_text out '3 balls'

expect_exit 0 "$PROGRAM" run 3
expect_text out '0 held + 3 flying + 0 dropped = 3'

expect_exit 1 "$PROGRAM" plan 43
expect_text err 'both land in the left cup'

expect_exit 0 "$PROGRAM" tune 3
expect_text out 'juggler watch 3 --beat 540 --dwell 75 --carry 125 --accel 3'

expect_exit 1 "$PROGRAM" tune 441
expect_text out 'none found'

expect_exit 0 "$PROGRAM" --help
expect_text out usage
