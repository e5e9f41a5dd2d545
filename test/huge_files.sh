#!/bin/sh
# Gives the built program, $PROGRAM, huge files as its journal. They're sparse, and take no room.
set -eu

# The file has to be refused with this message within a second, and left alone.
expect_refusal() {
  before=$(stat -c '%i %s %b %y %z' "$1")
  code=0
  echo 'saw 5' | timeout 1 "$PROGRAM" --journal "$1" > out 2>&1 || code=$?
  [ "$code" = 2 ] && [ "$(cat out)" = "riddles: $1: $2" ] \
    || { echo "expected '$2' and exit code 2 for $1, but got $code: $(cat out)"; exit 1; }
  [ "$(stat -c '%i %s %b %y %z' "$1")" = "$before" ] || { echo "$1 has changed"; exit 1; }
}

truncate -s 40G disk.img
expect_refusal disk.img "this isn't a journal"

"$PROGRAM" --journal padded --seed 1 < /dev/null > out
truncate -s 40G padded
expect_refusal padded 'this journal is cut short or damaged'
