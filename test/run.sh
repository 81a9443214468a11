#!/bin/sh
# Tests the output and exit codes of the built program, $PROGRAM. It runs in an empty folder.
set -eu

# Runs a command, saves what it prints in the files out and err, and checks its exit code.
expect_exit() {
  expected_code=$1
  shift
  code=0
  "$@" > out 2> err || code=$?
  if [ "$code" != "$expected_code" ]; then
    echo "$*: expected exit code $expected_code, but got $code: $(cat err)"
    exit 1
  fi
}

expect_text() {
  grep -qF -- "$2" "$1" || { echo "expected '$2' in $1, but got: $(cat "$1")"; exit 1; }
}

expect_exit 0 "$PROGRAM" --shafts 16 --max-span 7 satin:8:16 sateen:8:8
expect_text out '2.83  3 5'
expect_text out 'Uses 16 of 16 shafts.'

# Four plain threads can cut the satin's longest span on both sides, and three can't.
expect_exit 0 "$PROGRAM" --shafts 16 --max-span 7 satin:8:16 plain:4
expect_exit 1 "$PROGRAM" --shafts 16 --max-span 7 satin:8:16 plain:3
expect_text err 'a loose span of 8'

expect_exit 2 "$PROGRAM" --shafts 16 --max-span 7 velvet:8:8
expect_text err 'stripe 1: the weave has to be'

# A draft that couldn't be written mustn't look like a success.
if [ -c /dev/full ]; then
  expect_exit 101 sh -c '"$PROGRAM" --shafts 5 --max-span 4 satin:5:5 > /dev/full'
fi
