#!/bin/sh
# Runs the built program, $PROGRAM, with real commands. It starts in an empty folder.
set -eu

# Runs a command, saves what it prints in the files out and err, and checks its exit code.
expect_exit() {
  expected_code=$1
  shift
  code=0
  "$@" > out 2> err || code=$?
  if [ "$code" != "$expected_code" ]; then
    echo "$*: expected exit code $expected_code, but got $code: $(cat out err)"
    exit 1
  fi
}

expect_text() {
  grep -qF -- "$2" "$1" || { echo "expected '$2' in $1, but got: $(cat "$1")"; exit 1; }
}

echo 'step a' > bad.chart
expect_exit 2 "$PROGRAM" check bad.chart
expect_text err 'bad.chart:1: `a` needs a `run` line'
