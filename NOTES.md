# Notes

## Open questions about the spec
None.

## Rules that must always hold
1. Every clue that I'm given is true of the answer, according to the catalog, and a riddle's full set of clues fits exactly one thing, whatever the journal's file holds.
2. A fair riddle of mine is never refused. An ambiguous one, whether drafted or made by a swap, is refused with a second thing that really fits.
3. The computer guesses without seeing my object, or the clues that I haven't revealed, whatever the journal's file holds. It remembers only riddles that are over.
4. The computer's riddles favor a decoy until their last clue.
5. A right answer never costs me points, a wrong one never costs more than I staked, and no point is made or lost.
6. Before the last clue, the computer never makes a bet that it expects to lose by, counting only what I can pay.
7. If there's a thing for which every revealed clue is familiar, the computer favors such a thing.
8. Leaving never changes a duel. From the same journal, seed and moves, it has the same riddles, hunches and scores, however many runs it's split over.
9. With a journal, a result that I've been shown is never lost, by whatever symbolic links I reach the journal, and never counted twice.
10. I get one swap in each riddle, and it never changes my thing, the clues already revealed, the number still hidden, or the score. A refused one changes nothing, and doesn't use it up.
11. A reply with a `?` in it never changes the duel or the journal.
12. No reply is acted on unless its question was written out.

## Other rules
### Riddles
- A trait that the catalog doesn't list for a thing is false of it. A stretched sense makes a riddle ambiguous just as an obvious one does.
- A riddle can't use a clue twice. Its early clues may already give the answer away, at the setter's risk. You may reuse an answer, or a whole riddle.
- The computer can disguise every thing, for a player of either taste, and doesn't reuse either side's answer while there's an unused one.
- A swapped-in clue takes the old one's place in the order, and in all that's later shown or remembered.
- `swap` with more or fewer than two words shows how it's used. With any two words, once you've had your swap, it says that you've already swapped.

### Replies
- Only a blank line counts as Enter, apart from `wait` when you could wait for the computer's next clue. Commas, full stops, `!` and `"` only separate words, though a decimal point stays in its number.
- A reply that isn't understood costs nothing. A guess that the revealed clues rule out still counts, and is wrong.
- The end of the input is the same as `quit`, and exits with 0. Input that can't be read exits with 2.
- Losing even the last line of a duel's output exits with 2, but a pipe whose reader has gone ends the game silently.

### Points
- Equal points at the end are a draw.
- If the computer can't pay your largest allowed stake in full, its question says how many points it has, and you may still stake that much.
- Before the last clue, the computer cuts its stake to the least that would win all that you have. After the last clue it stakes 1.

### What the computer learns
- You have a taste for each role. As a setter, it counts the clues that you revealed, leaving out each riddle's last. As a guesser, it counts the revealed clues as they're true of the thing that you named early. If you favor stretched readings, the computer's decoy is the stretched reading, and its answer the plainer one.
- All of a finished riddle's clues become familiar, whoever set it, and even those still hidden. A preview or a refused draft makes nothing familiar.
- A familiar clue counts for its thing at twice the larger of the two weights that your taste now gives to the senses, however often it's been used. Only the computer's guesses go by that, and not its riddles or `try`.

### The journal
- A move is a wait, a guess, an accepted riddle, a revealed clue, a swap or `resign`. A draft isn't one, so leaving it puts you back at "Pick a thing." The move that ends a duel counts it in the record.
- A new duel is saved before its first clue, so that you can't fish for an easy riddle. The riddles that it begins with stay familiar, and listed by `journal`, until it ends.
- `resign` acts at once, and is a loss at any score. The riddle in play isn't explained or remembered, and its answer doesn't count as used.
- `--rounds` and `--seed` have to be valid even when a resumed duel ignores them.
- A missing or empty file begins a new journal. A file that can't be used stops the game before any play, and a move that can't be saved stops it before the result. Each names the file, and leaves it as it was.
- The exception is a disk that fails at a save's very last step, syncing the folder. The new file is in place by then, so the move may stand, though its result isn't shown.
- A file that doesn't begin like a journal is refused by its first few bytes, whatever its size. One that does, but is over the limit in README.md, is called damaged. A move that would take a journal over that limit can't be saved.
- Two runs may open one journal. Once one has saved a move, the other stops at its next move.
