#!/bin/sh
# Tries the built program, $PROGRAM. It runs in an empty folder.
set -eu

expect_text() {
  grep -qF -- "$1" out || { echo "expected '$1', but got: $(cat out)"; exit 1; }
}

printf 'things\nquit\n' | "$PROGRAM" > out
expect_text 'baby, balloon, banana'

"$PROGRAM" --help > out
expect_text usage

# Input that can't be read, such as a folder, exits with 2.
code=0
"$PROGRAM" < . > /dev/null 2> out || code=$?
[ "$code" = 2 ] || { echo "expected exit code 2, but got $code"; exit 1; }
expect_text 'standard input'

# A long duel, which is played until someone runs out of points.
for _ in $(seq 200); do
  printf 'give up\ncomb\nteeth spine tail pocket\n\n\n\n\n'
done | "$PROGRAM" --seed 7 --rounds 200 > out
expect_text 'win the duel'

# A huge line, and bytes that aren't text, are just replies that name nothing.
{
  printf 'give up\ncomb\n\377\376\000\n'
  yes teeth | head -n 200000 | tr '\n' ' '
  echo
} | "$PROGRAM" > out
expect_text "isn't a trait"
expect_text 'at most 5 clues'

# So are a huge swap and one that isn't text, and neither uses up the riddle's swap.
{
  printf 'give up\nfridge\nrun bulb freeze metal\nswap bulb \377\376\000\nswap '
  yes bulb | head -n 200000 | tr '\n' ' '
  printf '\nswap bulb purr\n'
} | "$PROGRAM" > out
expect_text "isn't a trait"
expect_text 'Name a hidden clue and then its replacement'
expect_text 'Swapped bulb for purr.'

# A journal that's a pipe or a device is refused, and not read without end.
mkfifo pipe
for path in pipe /dev/zero; do
  code=0
  timeout 20 "$PROGRAM" --journal "$path" < /dev/null > out 2>&1 || code=$?
  [ "$code" = 2 ] || { echo "expected exit code 2 for $path, but got $code"; exit 1; }
  expect_text "$path: this isn't a journal"
done

# A long rivalry, in which each duel is left and resumed. Only the last 40 riddles are kept.
for seed in $(seq 100); do
  echo 'give up' | "$PROGRAM" --journal j --seed "$seed" --rounds 1 > out
  printf 'cat\nhead eat purr\nresign\n' | "$PROGRAM" --journal j > out
  expect_text 'We carry on. You have 49, and I have 51.'
done

echo journal | "$PROGRAM" --journal j > out
expect_text 'you have won 0, lost 100 and drawn 0.'
[ "$(grep -c '^My .* (-1)$' out)" = 40 ] || { echo "expected 40 riddles: $(cat out)"; exit 1; }
