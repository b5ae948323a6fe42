#!/bin/sh
# Runs the built program, $PROGRAM, with its Rust half. It starts in an empty folder.
set -eu

echo 't: ∀ n : Nat, n' | "$PROGRAM" encode - > archive
grep -qx '2 forall n 0 1' archive
