#!/bin/sh
# Tests the output and exit codes of the built program, $PROGRAM. It runs in an empty folder.
set -eu

# Runs a command, saves what it prints in the files out and err, and checks its exit code.
expect_exit() {
  expected_code=$1
  shift
  code=0
  "$@" > out 2> err || code=$?
  if [ "$code" != "$expected_code" ]; then
    echo "$*: expected exit code $expected_code, but got $code: $(cat err)"
    exit 1
  fi
}

expect_text() {
  grep -qF -- "$2" "$1" || { echo "expected '$2' in $1, but got: $(cat "$1")"; exit 1; }
}

echo 'record H { id: u16 } routine f(h: H) { x = ntohs(h.id) + 1 }' > in
expect_exit 0 "$PROGRAM" --orders in
expect_text out 'H.id is big-endian (inferred)'

echo 'routine g(h: H) { y = h.id + 1 }' > more
expect_exit 1 "$PROGRAM" in more
expect_text out 'more:1:23: missing swap'

if [ -w /dev/full ]; then
  expect_exit 3 sh -c '"$PROGRAM" in > /dev/full'
fi

expect_exit 2 "$PROGRAM" missing
expect_text err 'no such file or folder'

# This file is sparse, and has to be refused without being read.
dd if=/dev/null of=huge bs=1048576 seek=4200 2> /dev/null
expect_exit 2 timeout 5 "$PROGRAM" in huge
expect_text err 'the input is over 4 GiB'
rm huge

expect_exit 0 "$PROGRAM" --help
expect_text out usage
