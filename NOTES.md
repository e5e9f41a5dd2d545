# Notes

## Open questions about the spec
- How many are "several" clues? We took three to five.
- How long should the computer remember your taste for tricks? We took one duel, so nothing is saved.
- Should two people be able to duel each other? We took it that you always play the computer.

## Rules that must always hold
1. Every clue that I'm given is true of the answer, according to the catalog.
2. A riddle's full set of clues fits exactly one thing.
3. A fair riddle of mine is never refused, and an ambiguous one is refused with a second thing that really fits.
4. The computer guesses without seeing my object, or the clues that I haven't revealed.
5. The computer's riddles favor a decoy until their last clue.
6. A right answer never costs me points, a wrong one never costs more than I staked, and no point is made or lost.
