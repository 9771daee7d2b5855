#!/bin/sh
# Tests the output and exit codes of the built program, $PROGRAM. It runs in an empty folder.
set -eu

# Runs a command, saves what it prints in the files out and err, and checks its exit code.
expect_exit() {
  expected_code=$1
  shift
  code=0
  "$@" > out 2> err || code=$?
  if [ "$code" != "$expected_code" ]; then
    echo "$*: expected exit code $expected_code, but got $code: $(cat err)"
    exit 1
  fi
}

expect_text() {
  grep -qF -- "$2" "$1" || { echo "expected '$2' in $1, but got: $(cat "$1")"; exit 1; }
}

echo 'squares: 0, 1, 4, 9, 16' | expect_exit 0 "$PROGRAM" index - idx
expect_text out 'indexed 5 terms in 1 sequence'

expect_exit 0 "$PROGRAM" find idx -1 -7 -17 -31
printf 'squares\tterm 2\tscaled+shifted\tq(n) = -2*a(n+1) + 1\n' | diff - out

expect_exit 1 "$PROGRAM" find idx 4 9 16 25
expect_text err 'no match'

expect_exit 0 "$PROGRAM" show idx squares 3
echo 'squares: 4, 9, 16' | diff - out

# NAME stands where the limits expect a file to edit, but it's never taken for a path.
printf '%s: 1 2\n' / ../up idx | expect_exit 0 "$PROGRAM" index - paths
for name in / ../up idx; do
  expect_exit 0 "$PROGRAM" show paths "$name"
  echo "$name: 1, 2" | diff - out
done

expect_exit 1 "$PROGRAM" show idx ''
expect_text err 'nothing to show'

expect_exit 2 "$PROGRAM" index missing idx
expect_text err 'no such file or folder'

# Runs a command with its standard output on a full disk.
to_full_disk() {
  "$@" > /dev/full
}

echo 'squares: 0, 1, 4, 9, 16' | expect_exit 2 to_full_disk "$PROGRAM" index - idx
expect_text err 'the disk is full'
expect_exit 2 to_full_disk "$PROGRAM" find idx 1 4 9
expect_text err 'the disk is full'
expect_exit 2 to_full_disk "$PROGRAM" near idx 0 1 4 9 16
expect_text err 'the disk is full'
expect_exit 2 to_full_disk "$PROGRAM" show idx squares
expect_text err 'the disk is full'
expect_exit 2 to_full_disk "$PROGRAM" --help
expect_text err 'the disk is full'

expect_exit 0 "$PROGRAM" --help
expect_text out usage
expect_text out near
expect_text out 'show INDEX NAME [FROM]'
