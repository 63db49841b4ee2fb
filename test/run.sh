#!/bin/sh
# Tests the output and exit codes of the built program, $PROGRAM. It runs in an empty folder.
set -eu

here=$(dirname "$0")
. "$here/helpers.sh"

# Runs a command, saves what it prints in the files out and err, and checks its exit code.
expect_exit() {
  expected_code=$1
  shift
  code=0
  "$@" > out 2> err || code=$?
  if [ "$code" != "$expected_code" ]; then
    echo "$*: expected exit code $expected_code, but got $code: $(cat err)"
    exit 1
  fi
}

expect_exit 0 "$PROGRAM" "$here/shows/pair.json"
expect_line '180,000 frames at 50 Hz'

expect_exit 2 "$PROGRAM" missing
expect_line 'no such file or folder' err

expect_exit 0 "$PROGRAM" --help
expect_line usage

expect_exit 0 "$PROGRAM" "$here/shows/pair.json" --for 1s --out /dev/null
expect_line 'The GIF has 50 frames'
