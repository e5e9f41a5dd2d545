#!/bin/sh
# Tries the built program, $PROGRAM. It runs in an empty folder.
set -eu

expect_text() {
  grep -qF -- "$1" out || { echo "expected '$1', but got: $(cat out)"; exit 1; }
}

printf 'things\nquit\n' | "$PROGRAM" > out
expect_text 'baby, balloon, banana'

"$PROGRAM" --help > out
expect_text usage
