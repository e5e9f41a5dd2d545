# Fair but Misleading Riddles

A riddle duel for the terminal. Every clue must be true, and you win by ordering your clues so that
the wrong answer seems likeliest.

    stet build
    tmp/main                        # four riddles each
    tmp/main --rounds 1 --seed 1    # one each, and the same riddle every time
    tmp/main --journal rivalry      # keep our rivalry in this file

You and the computer share a catalog of 58 household things and 89 traits. Some are obvious, and
some true only in a stretched sense, as a comb has teeth. In the second game above, answer its
riddle or `give up`. Then pick `fridge`, name `run purr freeze metal`, and press Enter twice:

    Clue 1 of 4 [run]: I run.
    The baby, perhaps? I'm only 12% sure, so I'll wait.
    > Reveal which: purr, freeze, metal? Enter takes the first.

    Clue 2 of 4 [purr]: I purr.
    I'm 67% sure that it's the cat, and I stake 4 on it!

Now it expects you to stretch your words, so it stops favoring the cat, and plain truth can be the
trick. It also remembers every riddle of the duel, yours and its own, hidden clues and all. Play
`--seed 1` without `--rounds`, and set the same riddle again in round 2:

    Clue 1 of 4 [run]: I run.
    The fridge, perhaps? I'm only 12% sure, so I'll wait.
    > Reveal which: purr, freeze, metal? Enter takes the first.

    Clue 2 of 4 [purr]: I purr.
    I'm 64% sure that it's the fridge, and I stake 4 on it!

That costs you 12 points. But you can bluff with old clues: set the `cat` with `run purr claws`
instead, and it loses the same bet.

## Swapping a clue
Once in each riddle of yours, at any question that asks you to reveal a clue, you can swap a hidden
one. With `--seed 1`, give up, set the fridge with `run bulb freeze metal`, and reveal `run`. The
bulb would give it away, so type `swap bulb purr`:

    > Reveal which: bulb, freeze, metal? Enter takes the first.
    Swapped bulb for purr.
    > Reveal which: purr, freeze, metal? Enter takes the first.

    Clue 2 of 4 [purr]: I purr.
    I'm 67% sure that it's the cat, and I stake 4 on it!

- A swap is free, and the computer doesn't hear of it. It never swaps a clue of its own.
- The new clue has to be true of your thing and not in the riddle already, and the riddle still has
  to fit just your thing. A refused swap doesn't count.
- From then on the new clue is the riddle's: in the solution, in what the computer remembers and in
  `journal`. With a journal, leaving doesn't undo a swap, or give you another.

## A rivalry
With `--journal FILE`, the computer remembers you from one run to the next. Run
`tmp/main --journal rivalry --rounds 1 --seed 1`, give up, and set the fridge riddle as above:

    Duels: you have won 0, lost 0 and drawn 0.
    ...
    You win the duel, 53 to 47. Well misled!

Begin a second duel with `tmp/main --journal rivalry --rounds 1 --seed 2`, and type `journal`:

    Duels: you have won 1, lost 0 and drawn 0.
    My saw: spine eat handle (-1)
    Your fridge: run purr freeze metal (+4)

Give up again, set the same riddle, press Enter once and `quit`. Then `tmp/main --journal rivalry`
takes you back to that question, and one more Enter shows that the trick has worn out:

    We carry on. You have 49, and I have 51.

    == Round 1 of 1: your riddle ==
    Your thing is the fridge.

    Clue 1 of 4 [run]: I run.
    The fridge, perhaps? I'm only 12% sure, so I'll wait.
    > Reveal which: purr, freeze, metal? Enter takes the first.

    Clue 2 of 4 [purr]: I purr.
    I'm 64% sure that it's the fridge, and I stake 4 on it!
    ...
    I win the duel, 63 to 37, and I never told a lie.

- A new duel starts level. The computer keeps your tastes, knows the clues of the last 40 riddles,
  and avoids the answers of the last 8.
- Every move is saved before you see what came of it, so leaving or killing the game takes nothing
  back. To get out of a duel, `resign`, and lose it.
- Opening the journal between duels begins one, even if you only look at your record. `--rounds` and
  `--seed` only apply to a new duel, and the game says so if you give either when it resumes one.
- The game stops with exit code 2 if the file isn't a whole journal, if a move can't be saved, or if
  another run has moved in the same journal.
- A journal holds at most 100 MiB (104,857,600 bytes), which is millions of riddles. A larger file
  is refused at once, and a move that would make one isn't saved.
- You can reach the journal through symbolic links. But a hard link is like a copy: a move that's
  made through one name isn't seen through the other, so it may split your rivalry in two.

## Playing
- Each side starts with 50 points, and you take turns to set a riddle of 3 to 5 clues. Whoever has
  more at the end wins, and the duel ends early if someone runs out.
- The guesser gets one answer, with a stake of 1 to 5, as in `comb 3`, or presses Enter for another
  clue. Typing `wait` does that too. A wrong answer gives the setter the stake. A right one wins the
  stake, and as much again for each hidden clue. After the last clue there's nothing to win, and a
  miss costs 1.
- Nobody pays more than they have. The question warns you when the computer can't pay your largest
  stake in full, and the computer stakes no more than it takes to win all that you have.
- As the setter, `try teeth spine tail` shows what fits after each clue, and `back` picks again.
- `things`, `traits`, `about comb`, `about teeth`, `help` and `quit` work at any question. With a
  journal, so do `journal` and `resign`.
- A reply with a `?` in it does nothing, so `resign?` and `quit?` just get the question again. But
  `help`, `things`, `traits`, `about` and `journal` work with one.
- If the game can't write its output, as on a full disk, it makes no further move, says so on
  standard error and exits with 2. Moves that were already saved stand.

The catalog is in src/things.stet and src/traits.stet.

## What's proved
Each proof stops short of the terminal. Reading your options and replies, acting on the right one,
and wording what the game says are only tested. That includes whether `--journal`, `swap` and
`resign` do what you asked.

- **Riddles are fair.** In any riddle, yours or the computer's, every clue is true of the answer
  according to the catalog, and the full set fits no other thing. The clues that are revealed are
  that riddle's own. No journal, even a forged one, can put an unfair riddle in play. That the game
  looks up the catalog correctly is only tested, for every thing and trait.
- **Refusals are right.** The check on a riddle accepts every fair one. Its reason for a refusal is
  true, so a second answer really fits.
- **The computer doesn't peek.** At any point in a duel, its hunch is the same for any two riddles
  with the same revealed clues and as many hidden ones. The luck that breaks its ties is drawn
  before you pick a thing. It gets only the clues that you choose, or that the journal says you
  chose. Its guess is the first hunch that it stakes on.
- **It guesses by your taste and the old riddles.** What it names fits the revealed clues, and
  nothing is likelier by its model of you. A clue is *familiar* for a thing if the computer
  remembers it from a riddle about that thing. If every revealed clue is familiar for some thing,
  it names such a thing. How much each clue counts in its model is only tested.
- **It bets only on what can be paid.** It never stakes more than it has. Before the last clue, it
  expects to gain by any bet, by its model of you and counting only what you can pay, and a smaller
  stake would win less. That it bets when it should, the exact stake and the percentage that it
  gives are only tested, and so is the warning when it can't pay you.
- **Its riddles favor a decoy.** After every clue but the last, the decoy seems likelier than the
  answer, and nothing seems likelier than the decoy, by its model of you. The clues come to you in
  that order. That it always finds a riddle is only tested, and the game would stop if it didn't.
- **It learns only when a riddle is over.** Then all of that riddle's clues become familiar for its
  answer, and nothing else does. Your *taste* is whether your last six clues were obvious or
  stretched, and it keeps one for each of your roles. When you set, it counts the clues that you
  revealed, apart from a riddle's last. When you guess early, it counts the revealed clues as
  they're true of the thing that you named.
- **A swap changes just one hidden clue.** The new clue takes the old one's place for the rest of
  the riddle. Your thing, the revealed clues, the number hidden and the score stay. The check on a
  swap accepts it just when the old clue is hidden, the new one isn't in the riddle, and the riddle
  stays fair. A refused swap changes nothing. You can't swap twice in a riddle, or in one that the
  journal says has had its swap, and the computer never swaps. The reason that's given for a
  refusal is only tested, and so is getting a new swap with each riddle.
- **A line with a `?` never answers a question,** or resigns. What the game says to one, and that
  `quit?` doesn't quit, are only tested.
- **No reply is read until its question has been written out,** with no output lost before it. That
  the game then complains and exits with 2 is only tested.
- **The points add up.** Each riddle is scored once, by the guesser's one guess. That counts as
  right just when it names the answer. A right one wins at the odds above, as far as the setter can
  pay, and a wrong one costs just its stake. No point is made or lost.
- **A new duel remembers just the last 40 riddles.** It starts at 50 each, with the computer to set
  and both of your tastes as they were. Just those riddles' clues are familiar, and just the answers
  of the last 8 count as used. Each finished riddle is listed once, with what you gained by it.
- **A move is saved before its clue, hunch or solution is shown,** once a journal is open. That an
  accepted riddle, a swap or a resignation is saved before you're told of it is only tested. A save
  asks to replace the file only if it's still as this run last saw it. An unfinished duel is resumed
  just as it was read. Without `--journal`, no file is touched.
- **A journal is read with a limit of 100 MiB,** and a save never writes more than that. That a
  larger file is refused, and how soon, are only tested.
- **A duel that's played out is counted once,** in the same save as the move that ends it, for the
  side with more points. Recording a resignation adds one loss, and changes nothing that the
  computer has learned.

**Checked as the game runs:** that the guesser can afford the stake when a guess is scored, that no
guess or resignation comes after a duel has ended, that a journal matches its checksum, and that the
moves of its unfinished riddle could have been made. Its score and its record are taken on trust.

**Only tested, about the journal:**
- The file reads back as it was written, and one from before there were swaps still opens.
- A duel is the same however many runs it's split over.
- No result that was shown is lost or counted twice through a kill, a power cut, a failing disk or
  runs that race. A power cut loses none through symbolic links, either.
- A failed save leaves the file as it was, apart from the one case in NOTES.md.

**Also only tested:** that every thing can be told from every other, that the computer can disguise
every thing for either taste and picks an unused one, whose turn it is, that the score and what it
has learned carry over from one turn to the next, when the duel ends, and the exit codes. A referee
in src/referee.tests plays random duels and rivalries through the whole program, and holds what's
printed to the rules, with its own score and its own record of your taste and the old riddles.
Whether the catalog is true of your own household is a matter of opinion.
