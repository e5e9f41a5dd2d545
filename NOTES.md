# Notes

## Open questions about the spec
- How many are "several" clues? We took three to five.
- How long should the computer remember your taste for tricks? We took one duel, so nothing is saved.
- Should two people be able to duel each other? We took it that you always play the computer.
- Should the computer remember your riddles, or refuse a repeat? We took it that it learns only your taste. So one riddle, such as `run purr freeze metal` for the fridge, can win round after round until the computer has nothing.
- Should stakes and odds allow for a setter who's nearly out of points? We took it that only the payment is cut. So you can be offered "4 to 1" on 5 points when the computer has 2, and it may stake 3 to win your last 1.
- Should every thing turn up in the computer's riddles? We took it that a decoy comes first. The goldfish has no stretched trait, so it's never set while you take clues at face value.

## Rules that must always hold
1. Every clue that I'm given is true of the answer, according to the catalog.
2. A riddle's full set of clues fits exactly one thing.
3. A fair riddle of mine is never refused, and an ambiguous one is refused with a second thing that really fits.
4. The computer guesses without seeing my object, or the clues that I haven't revealed.
5. The computer's riddles favor a decoy until their last clue.
6. A right answer never costs me points, a wrong one never costs more than I staked, and no point is made or lost.

## Other rules
- The computer sets the first riddle, and doesn't reuse an answer from the duel while it can disguise a new one. You may reuse yours.
- A trait that the catalog doesn't list for a thing is false of it. A stretched sense makes a riddle ambiguous just as an obvious one does.
- A riddle can't use a clue twice. Its early clues may already give the answer away, at the setter's risk.
- The guesser knows how many clues there are. The setter chooses which to reveal next as the riddle goes on.
- Only a blank line counts as Enter. A reply that isn't understood, such as `?`, costs nothing. A guess that the revealed clues rule out still counts, and is wrong.
- A stake is a whole number, so `.5` or `2.5` is refused.
- Giving up costs 1 point, after any clue.
- Nobody stakes or pays more points than they have. Equal points at the end are a draw.
- Your taste as a setter is the senses of your last six revealed clues, leaving out each riddle's last.
- The computer also learns from your early guesses. If you favor stretched readings, its decoy is the stretched reading, and its answer the plainer one.
- The end of the input is the same as `quit`, and exits with 0. Input that can't be read exits with 2.
