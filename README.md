# Fair but Misleading Riddles

This is a riddle duel that you play against the computer in a terminal. You take turns to set
riddles about household things. Every clue must be true, so you win by ordering your clues to make
the wrong answer seem likeliest.

You share a catalog of 58 things and 89 traits. Some traits are obviously true of a thing, and some
are true only in a stretched sense, as a comb has teeth.

## Play a duel
Build the game with Stet, and start a duel of one round:

    stet build
    tmp/main --rounds 1 --seed 1

The game prints its rules, and then sets the first riddle. Each question begins with `>`, and the
line below it is what you type. Here `...` stands for lines that are left out.

    Clue 1 of 3 [spine]: I have a spine.
    > Pays 3 to 1. Name a thing and a stake (up to 5), or Enter to wait.
    wait

    Clue 2 of 3 [eat]: I eat.
    > Pays 2 to 1. Name a thing and a stake (up to 5), or Enter to wait.
    saw 5

    Right! The answer is the saw.
    ...
    > Pick a thing. I won't look.
    fridge
    ...
    > Name 3 to 5 traits of the fridge, misleading ones first.
    run purr freeze metal
    That's a fair riddle.
    > Reveal which: run, purr, freeze, metal? Enter takes the first.
    run

    Clue 1 of 4 [run]: I run.
    The baby, perhaps? I'm only 12% sure, so I'll wait.
    > Reveal which: purr, freeze, metal? Enter takes the first.
    purr

    Clue 2 of 4 [purr]: I purr.
    I'm 67% sure that it's the cat, and I stake 4 on it!
    ...
    You win the duel, 64 to 36. Well misled!

With no options, a duel has four rounds and its riddles are chosen at random.

## The rules
- Each side starts with 50 points. Whoever has more at the end wins, and the duel ends early if
  someone runs out. Nobody stakes or pays more than they have.
- A riddle has 3 to 5 clues, which together fit just one thing. Its setter reveals them one at a
  time, in any order.
- The guesser gets one answer, and stakes a whole number from 1 to 5 on it. A wrong answer gives the
  setter the stake. A right one wins the stake, and as much again for each hidden clue. After the
  last clue there's nothing to win, and a miss costs 1. You can `give up` after any clue, for 1.
- While you write a riddle, `try run purr` shows what fits after each clue, and `back` lets you pick
  another thing.
- Once in each riddle of yours, when you're asked to reveal a clue, you can swap a hidden one for a
  new one, as in `swap bulb purr`. The riddle has to stay fair. A swap is free, and the computer
  doesn't hear of it.
- You can type `things`, `traits`, `about comb`, `about teeth`, `help` or `quit` at any question.
- A reply with a `?` in it can look something up. Otherwise it just gets the question again.

The computer learns your *taste*, which is whether your last six clues were obvious or stretched. It
also remembers the duel's finished riddles, whose clues become *familiar* for their answers. So the
fridge trick works only once, but then you can bluff by setting the `cat` with `run purr claws`.

## Keep a rivalry
With a journal, the computer remembers you from one run to the next:

    tmp/main --journal rivalry

- Type `journal` at any question to see your record, and the riddles that the computer remembers,
  with what you gained by each. To get out of a duel, `resign`, and lose it.
- Every move is saved before you see what came of it, and the next run resumes an unfinished duel.
  It says that it ignores `--rounds` and `--seed`, if you give either.
- Opening the journal between duels begins one, even if you only look at your record. The score
  starts level. The computer keeps your tastes, knows the clues of the last 40 riddles, and avoids
  the answers of the last 8.
- A journal holds at most 100 MiB (104,857,600 bytes), which is millions of riddles.
- You can reach a journal through symbolic links. A hard link is like a copy, so it may split your
  rivalry in two.

The game stops with exit code 2 if the file isn't a whole journal, if a move can't be saved, or if
another run has moved in the same journal. With or without a journal, it also stops with 2 if it
can't write its output, and says so on standard error. Moves that were already saved stand.

## What's proved
The proofs stop short of the terminal. Reading your options and replies, acting on the right one and
wording what the game says are only tested.

- **Riddles are fair.** Every clue is true of the answer by the catalog, and the full set fits no
  other thing, even in a forged journal. Every fair riddle passes the check, and its reason for a
  refusal is true. Looking up the catalog is only tested.
- **The computer doesn't peek.** At any point, its hunch is the same for any two riddles with the
  same revealed clues and as many hidden ones.
- **It learns only when a riddle is over.** Then that riddle's clues become familiar, and no others.
- **It names a likeliest thing,** by its model of your taste and the familiar clues. It never stakes
  more than it has, and by that model it expects to gain by any early bet. The model's weights, when
  it bets, the exact stake and the percentage are only tested.
- **Its riddles favor a decoy** after every clue but the last, by its model of you. That it always
  finds a riddle, about an unused thing if there is one, is only tested.
- **A swap changes just one hidden clue,** and passes the check just when the old clue is hidden,
  the new one isn't in the riddle, and the riddle stays fair. A refused swap changes nothing, you
  can't swap twice in a riddle, and the computer never swaps. The reason for a refusal is only
  tested, and so is getting a new swap with each riddle.
- **The points add up.** Each riddle is scored once, by its one guess, under the rules above. No
  point is made or lost.
- **A line with a `?` never answers a question or resigns,** and no reply is read until its question
  has been written out.
- **With a journal, a move is saved before its clue, hunch or solution is shown.** A save asks to
  replace the file only if it's as this run last saw it. Reading and saving keep to the limit of 100
  MiB. Without `--journal`, no file is touched.
- **An unfinished duel is resumed as it was read,** and a new one remembers just the last 40
  riddles. A duel that's played out is counted once, and a recorded resignation is one loss.

The game checks as it runs that a guesser can afford the stake, that no guess or resignation follows
the end of a duel, that a journal matches its checksum, and that its unfinished riddle's moves could
have been made. It takes a journal's score and record on trust.

Whose turn it is, what carries over between turns, when a duel ends and the exit codes are only
tested. It's also only tested that old and new journals read back, that a duel is the same over
several runs, that a riddle, a swap or a resignation is saved before you're told of it, and that no
kill, power cut, failing disk or race loses or doubles a result that was shown.

## Work on the game
The catalog is in src/things.stet and src/traits.stet, and NOTES.md has the finer rules. The tests
in src/end_to_end/ play the whole game, with a file for each subject, and src/referee.tests holds
random duels to the rules. To check a change, run `stet prove` and `stet test --scripts`.
