# Notes

## Open questions about the spec
None.

## Rules that must always hold
1. Every clue that I'm given is true of the answer, according to the catalog.
2. A riddle's full set of clues fits exactly one thing.
3. A fair riddle of mine is never refused, and an ambiguous one is refused with a second thing that really fits.
4. The computer guesses without seeing my object, or the clues that I haven't revealed.
5. The computer's riddles favor a decoy until their last clue.
6. A right answer never costs me points, a wrong one never costs more than I staked, and no point is made or lost.
7. Before the last clue, the computer never makes a bet that it expects to lose by, counting only what I can pay.
8. If there's a thing for which every revealed clue is familiar, the computer favors such a thing.
9. The computer remembers only riddles that are over.
10. Leaving never changes a duel. From the same journal, seed and moves, it has the same riddles, hunches and scores, however many runs it's split over.
11. With a journal, a result that I've been shown is never lost, by whatever symbolic links I reach the journal, and never counted twice.
12. Rules 1, 2 and 4 hold whatever the journal's file holds.
13. A swap never changes my thing, the clues already revealed, the number still hidden, or the score.
14. I get one swap in each riddle. A refused one changes nothing, and doesn't use it up.
15. A reply with a `?` in it never changes the duel or the journal.
16. No reply is acted on unless its question was written out.

## Other rules
- You always play against the computer. Without `--journal`, what it remembers lasts one duel, and no file is touched.
- The computer sets the first riddle, and doesn't reuse an answer from the duel while it can disguise a new one. It can disguise every thing, for a player of either taste. You may reuse an answer, or a whole riddle.
- A trait that the catalog doesn't list for a thing is false of it. A stretched sense makes a riddle ambiguous just as an obvious one does.
- A riddle can't use a clue twice. Its early clues may already give the answer away, at the setter's risk.
- The guesser knows how many clues there are. The setter chooses which to reveal next as the riddle goes on.
- `swap bulb purr` works at any question that asks you to reveal a clue, and at no other. The first clue has to be hidden, and the second true of your thing and not in the riddle. It takes the first one's place in the order, and in all that's later shown or remembered. The computer doesn't hear of it, and never swaps a clue of its own.
- A swap that would let a second thing fit the riddle is refused with that thing, as a draft is, because of rule 2.
- `swap` with more or fewer than two words always shows how it's used. With any two words, once you've had your swap, it says that you've already swapped.
- Only a blank line counts as Enter, apart from `wait` when you could wait for the computer's next clue. A reply that isn't understood costs nothing. A guess that the revealed clues rule out still counts, and is wrong.
- A reply with a `?` anywhere in it, even `quit?` or `?` alone, gets `I don't act on a question. Type it without "?", or type "help".` and the same question again, unless it looks something up. Commas, full stops, `!` and `"` only separate words, and a plain `resign` acts at once.
- A stake is a whole number, so `.5` or `2.5` is refused.
- Giving up costs 1 point, after any clue.
- Nobody stakes or pays more points than they have. Equal points at the end are a draw.
- If the computer can't pay your largest allowed stake in full, its question says how many points it has. Your limit stays the same.
- Before the last clue, the computer cuts its stake to the least that would win all that you have, and waits unless it still expects to gain. After the last clue it stakes 1.
- Your taste as a setter is the senses of your last six revealed clues, leaving out each riddle's last.
- When a riddle is over, whoever set it, each of its clues becomes familiar for its answer, even one that was still hidden. A preview or a refused draft makes nothing familiar.
- When the computer guesses, a familiar clue counts for that thing at twice the larger of the two weights that your taste now gives to the senses, however often it's been used. That changes nothing for other things, for your taste, for the computer's own riddles or for `try`.
- The computer also learns from your early guesses. If you favor stretched readings, its decoy is the stretched reading, and its answer the plainer one.
- The end of the input is the same as `quit`, and exits with 0. Input that can't be read exits with 2.
- Once any of a duel's output has been lost, even its last line, the game makes no further move, says "riddles: can't write its output" on standard error and exits with 2. Moves that were already saved stand, and so does a new duel. A pipe whose reader has gone ends it silently.
- With a journal, a new duel starts level, with the computer to set, and both of your tastes carry on. The clues of the last 40 finished riddles, of either side, are familiar until that duel ends, and older ones are forgotten. The answers of the last 8 count as used.
- Opening a journal between duels begins one, even if you only look at your record, so that you can't fish for an easy riddle. It's saved before its first clue, so it's unfinished even if you leave without a move.
- `--rounds` and `--seed` are ignored when a duel is resumed, but still have to be valid. If either was given, with any value, the line after "We carry on. ..." is "--rounds and --seed only apply to a new duel."
- A move is a wait, a guess, an accepted riddle, a revealed clue, a swap or `resign`. Each is saved before you see what came of it, and the move that ends a duel counts it in the record. A draft isn't a move, so leaving one puts you back at "Pick a thing." Leaving doesn't undo a swap, or give you another.
- `journal` lists the riddles that the duel began with and those finished since, with what you gained by each.
- `resign` is a loss at any score. The riddle in play isn't explained or remembered, and its answer doesn't count as used.
- A missing or empty file begins a new journal. A file that can't be read, isn't a journal or is damaged stops the game before any play, and a move that can't be saved stops it before the result. Each names the file, leaves it as it was and exits with 2.
- A file that doesn't begin like a journal is refused by its first few bytes, whatever its size. One that does, but is over the limit in README.md, is called damaged. A move that would take a journal over that limit can't be saved.
- If the disk fails at a save's very last step, syncing the folder, the new file is already in place. The run still exits with 2 and doesn't show the result, but the move may stand.
- Two runs may open one journal. Once one has saved a move, the other stops in the same way at its next move.
- A hard link to a journal is like a copy, and may split a rivalry. The game doesn't look for one.
