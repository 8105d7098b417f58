#!/bin/sh
# Tests the output and exit codes of the built program, $PROGRAM. It runs in an empty folder.
set -eu

# Runs a command, saves what it prints in the files out and err, and checks its exit code.
expect_exit() {
  expected_code=$1
  shift
  code=0
  "$@" > out 2> err || code=$?
  if [ "$code" != "$expected_code" ]; then
    echo "$*: expected exit code $expected_code, but got $code: $(cat err)"
    exit 1
  fi
}

expect_text() {
  grep -qF -- "$2" "$1" || { echo "expected '$2' in $1, but got: $(cat "$1")"; exit 1; }
}

knee=$(dirname "$0")/../examples/knee.json

expect_exit 0 "$PROGRAM" "$knee"
expect_text out 'its flattest joint is 35.0° from flat'

sed 's/"min_joint_angle": 20/"min_joint_angle": 60/' "$knee" > strict.json
expect_exit 1 "$PROGRAM" strict.json
expect_text err 'The best of those stays 35.0° from flat'

if [ -w /dev/full ]; then
  expect_exit 3 sh -c '"$0" "$1" --grid 8 > /dev/full' "$PROGRAM" "$knee"
fi

expect_exit 2 "$PROGRAM" missing
expect_text err 'no such file or folder'
