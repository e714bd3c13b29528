#!/bin/sh
# Tests the output and exit codes of the built program, $PROGRAM. It runs in an empty folder.
set -eu

# Runs the program, saves what it prints in the files out and err, and checks its exit code.
expect_exit() {
  expected_code=$1
  shift
  code=0
  "$PROGRAM" "$@" > out 2> err || code=$?
  if [ "$code" != "$expected_code" ]; then
    echo "$*: expected exit code $expected_code, but got $code: $(cat err)"
    exit 1
  fi
}

expect_line() {
  grep -qE -- "$2" "$1" || { echo "expected '$2' in $1, but got: $(cat "$1")"; exit 1; }
}

# Multiples of 4,096 that cover the whole range fill multiply-shift's buckets evenly, while their
# low bits are all the same.
seq 0 4096 4294967295 > hashes
expect_exit 0 -b 1024 -b 4294967296 file hashes
expect_line out '^modulo +0 +1,048,576 +1,023 '
expect_line out '^mask +0 +1,048,576 +1,023 '
expect_line out '^multiply-shift +1,024 +1,024 +0 '
expect_line out '^multiply-shift +0 +1 +4,293,918,720 '

expect_exit 2 -b 1024 -b 0 file hashes
expect_line err 'must be 1 to 4294967296'
test ! -s out

expect_exit 0 --help
expect_line out usage
