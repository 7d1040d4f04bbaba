#!/bin/sh
# Whatever the built program, $PROGRAM, was asked to print, it exits with 3 if the disk is full.
set -eu

examples=$(dirname "$0")/../examples

expect_lost() {
  code=0
  "$PROGRAM" "$@" > /dev/full 2> err || code=$?
  test "$code" = 3 || { echo "$* exited with $code, and not 3"; exit 1; }
  grep -q '^ncd: output was lost: ' err
}

expect_lost "$examples/insurers.json" "$examples/client.json" --on 2027-01-07
expect_lost --help
expect_lost -h
