#!/bin/sh
# Tests the output and exit codes of the built program, $PROGRAM. It runs in an empty folder.
set -eu

# Runs a command, saves what it prints in the files out and err, and checks its exit code.
expect_exit() {
  expected_code=$1
  shift
  code=0
  "$@" > out 2> err || code=$?
  if [ "$code" != "$expected_code" ]; then
    echo "$*: expected exit code $expected_code, but got $code: $(cat err)"
    exit 1
  fi
}

expect_text() {
  grep -qF -- "$2" "$1" || { echo "expected '$2' in $1, but got: $(cat "$1")"; exit 1; }
}

expect_exit 0 "$PROGRAM" 53 2000000000
expect_text out 'found at x = -1158313156/35343025'
expect_text out '1472112483/202332130'

expect_exit 0 "$PROGRAM" 157 1000000
expect_text out "That doesn't prove that there is none"

expect_exit 0 "$PROGRAM" 9223372036854775807 1000000000
expect_text out 'y^2 = x^3 - 85070591730234615847396907784232501249x'

expect_exit 2 "$PROGRAM" 0 100
expect_text err AREA

expect_exit 0 "$PROGRAM" --help
expect_text out usage
