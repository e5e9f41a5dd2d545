# Fair but Misleading Riddles

A riddle duel for the terminal. Every clue must be true, and you win by ordering your clues so that
the wrong answer seems likeliest.

    stet build
    tmp/main                        # four riddles each
    tmp/main --rounds 1 --seed 1    # one each, and the same riddle every time

You and the computer share a catalog of 58 household things and 89 traits. Some are obvious, and
some true only in a stretched sense, as a comb has teeth. In the second game above, answer its
riddle or `give up`. Then pick `fridge`, name `run purr freeze metal`, and press Enter twice:

    Clue 1 of 4 [run]: I run.
    The baby, perhaps? I'm only 12% sure, so I'll wait.
    > Reveal which: purr, freeze, metal? Enter takes the first.

    Clue 2 of 4 [purr]: I purr.
    I'm 67% sure that it's the cat, and I stake 4 on it!

Now it expects you to stretch your words, so it stops favoring the cat, and plain truth can be the
trick. It also remembers every riddle of the duel, yours and its own, hidden clues and all. Play
`--seed 1` without `--rounds`, and set the same riddle again in round 2:

    Clue 1 of 4 [run]: I run.
    The fridge, perhaps? I'm only 12% sure, so I'll wait.
    > Reveal which: purr, freeze, metal? Enter takes the first.

    Clue 2 of 4 [purr]: I purr.
    I'm 64% sure that it's the fridge, and I stake 4 on it!

That costs you 12 points. But you can bluff with old clues: set the `cat` with `run purr claws`
instead, and it loses the same bet.

## Playing
- Each side starts with 50 points, and you take turns to set a riddle of 3 to 5 clues. Whoever has
  more at the end wins, and the duel ends early if someone runs out.
- The guesser gets one answer, with a stake of 1 to 5, as in `comb 3`, or presses Enter for another
  clue. A wrong answer gives the setter the stake. A right one wins the stake, and as much again for
  each hidden clue. After the last clue there's nothing to win, and a miss costs 1.
- Nobody pays more than they have. The question warns you when the computer can't pay your largest
  stake in full, and the computer stakes no more than it takes to win all that you have.
- As the setter, `try teeth spine tail` shows what fits after each clue, and `back` picks again.
- `things`, `traits`, `about comb`, `about teeth`, `help` and `quit` work at any question.

The catalog is in src/things.stet and src/traits.stet.

## What's proved
Each proof stops short of the terminal. Reading your replies and wording the game's are only tested.

- **Riddles are fair.** In any riddle, yours or the computer's, every clue is true of the answer
  according to the catalog, and the full set fits no other thing. The clues that are revealed are
  that riddle's own. That the catalog's lookups match its entries is only tested, for every pair.
- **Refusals are right.** The check on a riddle accepts every fair one. Its reason for a refusal is
  true, so a second answer really fits. That the prompt passes on its verdict is only tested.
- **The computer doesn't peek.** At any point in a duel, its hunch is the same for any two riddles
  with the same revealed clues and as many hidden ones. The luck that breaks its ties is drawn
  before you pick a thing. It gets only the clues that you choose, and the first hunch that it
  stakes on is the guess that's settled.
- **It guesses by your taste and the old riddles.** What it names fits the revealed clues, and
  nothing is likelier by its model of you. If every revealed clue is familiar for some thing, from
  riddles that it was the answer to, the computer names such a thing.
- **It bets only on what can be paid.** It never stakes more than it has. Before the last clue, it
  expects to gain by any bet, by its model of you and counting only what you can pay, and a smaller
  stake would win less. That it bets when it should, the exact stake and the percentage that it
  gives are only tested, and so is the warning when it can't pay you.
- **Its riddles favor a decoy.** After every clue but the last, the decoy seems likelier than the
  answer, and nothing seems likelier than the decoy, by its model of you. The clues come to you in
  that order. That it always finds a riddle is only tested, and the game would stop if it didn't.
- **It learns only when a riddle is over.** Then all of that riddle's clues become familiar for its
  answer, and nothing else does. For your taste, it keeps six clues for each of your roles. From
  your riddles, it learns the clues that you revealed, apart from a riddle's last. From an early
  guess of yours, it learns the clues as they're true of the thing that you named. The weights that
  its model gives to clues, familiar or not, are only tested.
- **The points add up.** Each turn settles one guess, which on the computer's riddle is the one that
  was read from you. A guess counts as right just when it names the answer. A right one wins at the
  odds above, as far as the setter can pay, and a wrong one costs just its stake. No point is made
  or lost.

**Checked as the game runs:** that a guess is within the guesser's means when it's settled.

**Also only tested:** that every thing can be told from every other, that the computer can disguise
every thing for either taste and picks an unused one, whose turn it is, that the score and what it
has learned carry over from one turn to the next, when the duel ends, and the exit codes. A referee
in src/referee.tests plays random duels through the whole program, and holds what's printed to the
rules, with its own score and its own record of your taste and the old riddles. Whether the catalog
is true of your own household is a matter of opinion.
