#!/bin/sh
# Tries the built program, $PROGRAM, when its output can't be written.
set -eu

expect_text() {
  grep -qF -- "$1" out || { echo "expected '$1', but got: $(cat out)"; exit 1; }
}

bet_and_resign() { printf 'saw 5\nresign\n' | "$PROGRAM" --seed 1 --journal j 2> out; }

expect_complaint() {
  [ "$code" = 2 ] || { echo "expected exit code 2, but got $code: $(cat out)"; exit 1; }
  expect_text "riddles: can't write its output"
}

# If the output is full or closed from the start, the new duel stands, and no move is made.
for redirection in '> /dev/full' '>&-'; do
  code=0
  eval "bet_and_resign $redirection" || code=$?
  expect_complaint

  echo 'saw 5' | "$PROGRAM" --journal j > out
  expect_text 'Duels: you have won 0, lost 0 and drawn 0.'
  expect_text 'We carry on. You have 50, and I have 50.'
  expect_text 'You win 15 points.'
  rm j
done

# This file has room for just the first question, so the bet stands and the resignation isn't made.
opening=$("$PROGRAM" --seed 1 --journal j < /dev/null | sed '$d' | wc -c)
rm j
head -c $((8 * 512 - opening)) /dev/zero > nearly_full
code=0
(trap '' XFSZ; ulimit -f 8; bet_and_resign >> nearly_full) || code=$?
expect_complaint

"$PROGRAM" --journal j < /dev/null > out
expect_text 'Duels: you have won 0, lost 0 and drawn 0.'
expect_text 'We carry on. You have 65, and I have 35.'
