#!/bin/sh
# Gives the built program, $PROGRAM, huge files as its journal. They're sparse, and take no room.
set -eu

# The file has to be refused with this message within a second, and left alone.
expect_refusal() {
  before=$(stat -L -c '%i %s %b %y %z' "$1")
  code=0
  echo 'saw 5' | timeout 1 "$PROGRAM" --journal "$1" > out 2>&1 || code=$?
  [ "$code" = 2 ] && [ "$(cat out)" = "riddles: $1: $2" ] \
    || { echo "expected '$2' and exit code 2 for $1, but got $code: $(cat out)"; exit 1; }
  [ "$(stat -L -c '%i %s %b %y %z' "$1")" = "$before" ] || { echo "$1 has changed"; exit 1; }
}

truncate -s 40G disk.img
expect_refusal disk.img "this isn't a journal"

"$PROGRAM" --journal padded --seed 1 < /dev/null > out
truncate -s 40G padded
expect_refusal padded 'this journal is cut short or damaged'

# So is any other, however much of it begins like a journal, and through a link too.
"$PROGRAM" --journal real --seed 1 < /dev/null > out
heading=$(head -n 1 real | wc -c)
ln -s huge link
for size in 101M 4G 40G; do
  for kept in 0 1 $((heading - 1)) "$heading" "$(wc -c < real)"; do
    head -c "$kept" real > huge
    truncate -s "$size" huge
    problem='this journal is cut short or damaged'
    [ "$kept" -ge "$heading" ] || problem="this isn't a journal"
    expect_refusal huge "$problem"
    expect_refusal link "$problem"
  done
done

# A journal that becomes huge during a run stops it at its next move.
: > out
code=0
{
  for _ in $(seq 200); do grep -q '^> ' out && break || sleep 0.1; done
  truncate -s 40G real
  echo 'saw 5'
} | "$PROGRAM" --journal real > out 2>&1 || code=$?
[ "$code" = 2 ] && grep -q '^riddles: real: this journal has changed' out \
  || { echo "expected a change to be noticed, but got $code: $(cat out)"; exit 1; }
