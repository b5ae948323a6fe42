#!/bin/sh
# Runs the built program, $PROGRAM, with its Rust half. It starts in an empty folder.
set -eu

expect_exit() {
  expected=$1
  shift
  code=0
  "$PROGRAM" "$@" > out 2> err || code=$?
  [ "$code" = "$expected" ] || { echo "$*: exit code $code, not $expected: $(cat err)"; exit 1; }
}

echo 't: ∀ n : Nat, n' | "$PROGRAM" encode - > archive
grep -qx '2 forall n 0 1' archive

expect_exit 0 catalog archive
test "$(cat out)" = 't: ∀ n : Nat, n'

expect_exit 1 catalog archive --max-symbols 2
test ! -s out
grep -q 't is left out' err

sed '$d' archive > cut
expect_exit 2 catalog cut
test ! -s out
grep -q 'cut short' err

# A catalog that couldn't be written isn't a success.
if [ -w /dev/full ]; then
  code=0
  "$PROGRAM" catalog archive > /dev/full 2> err || code=$?
  test "$code" = 101
  grep -q "couldn't write" err
fi
