# Reviews
The bugs in the two reviews of 2027-01-08 are mended, and NOTES.md has the answers to their questions.

## 2027-01-08, at 1cdcd7f
I found one bug. It's rare, since it takes a link, an interrupted save and a power cut.

### Bug: through a link, a result that was shown can be lost
**Input.** The folders `A` and `B` exist.
1. Run `--journal B/j --seed 1`, and leave. Make a link with `ln -s ../B/j A/j`.
2. Run `--journal A/j` and answer `saw 5`, with the disk failing at the save's last step. The run
   exits with 2 and the move stands, as NOTES.md allows.
3. With the disk working again, run `--journal A/j`, type `journal` and leave. It prints "We carry
   on. You have 65, and I have 35." and "My saw: spine eat handle (+15)".
4. Cut the power, and repeat step 3.

**Right answer.** The same two lines. Rule 11 in NOTES.md says that a result that I've been shown is
never lost, and the same steps with `--journal B/j` do keep it.

**What it did.** "We carry on. You have 50, and I have 50." and "No riddles yet."

I saw this with the unchanged `main` on the tests' simulated machine, using
`file_details.make_symlink`, `set_disk_fault(:error_after(1))` once step 2 has asked its question,
and `power_loss()`. The built program does the same in steps 1 to 3, with step 2 run under
`strace -f -e inject=fsync:error=EIO:when=3`. I didn't cut a real machine's power.

### For the owner to decide
- **Looking at your record commits you to a duel.** Finish a duel, run `--journal j`, and type just
  `journal` and `quit`. Then `--journal j --rounds 1` resumes a duel of four rounds, and doesn't say
  that it ignored the option. You have to play that duel or resign, which is a loss. NOTES.md says
  so, and it stops you from fishing for an easy riddle. Should there be a way just to look?
- **A hard link splits a rivalry without warning.** After `ln j h`, a move made with `--journal h`
  isn't in `j`, so it can be played again there. Symbolic links don't split it. Is that acceptable?

### What else I tried, with nothing wrong
- **Play.** 600 journaled duels, with 8,630 riddles, 2,047 accepted swaps, 8,033 refused ones and
  1,633 kills at a question. A separate model checked fairness, decoys, hunches, percentages, bets,
  scores, reused answers, `journal` and the record. They included each side running out of points,
  and duels that used all 58 things.
- **Composing.** Every thing, at least 2,000 times for each taste. It always found a riddle.
- **Damaged journals.** One cut at every length, with a bit changed in each byte, or doubled was
  refused and left alone. Of 1,392 forged with a good checksum, each was refused or played on.
- **Journals in use.** Removing, emptying or replacing one stopped the run at its next move. In 150
  races of four runs, two of them through a link, just one result was shown and counted.
- **Paths.** Links that dangle or loop, a folder, devices, a 255-byte name and one that isn't UTF-8.
- **Input.** Capitals, punctuation, plurals, escape codes, 30 MB lines (4 s), the largest `--rounds`,
  the smallest `--seed`, and the game piped into itself.
- **Length.** A duel of 2,000 rounds took 1 s, or 8 s with a journal.

## 2027-01-08, a second review, at 93e510b
I found one small bug, which loses no data. The code hasn't changed since the review above, so its
bug and its two questions are still open.

### Bug: a wrong file that's larger than memory crashes the game
**Input.** Give `--journal` a big file by mistake, such as a disk image. With 24 GB of memory:
`truncate -s 40G disk.img`, and then `tmp/main --journal disk.img`.

**Right answer.** "riddles: disk.img: this isn't a journal", and exit code 2. NOTES.md says that a
file that can't be read or isn't a journal is named, and that the game exits with 2.

**What it did.** It printed "stopped: Memory", "The program ran out of memory." and a stack trace,
didn't name the file, and exited with 102. The file was left alone. One of 4 GB was refused
properly, but that took 4 GB of memory and 4 s.

### For the owner to decide
- **A question is taken as a move.** With `--seed 1 --journal j`, answer `saw 5`, and then ask
  `resign?` while you lead 65 to 35. The duel is recorded as a loss at once, for good. `give up?`
  gives up too. Should a reply that ends in `?` do that, and should `resign` ask first?
- **`wait` counts as Enter at the computer's riddle,** though NOTES.md says that only a blank line
  does, and neither `help` nor README.md has the word. So do `Wait!` and `wait?`: with `--seed 1`,
  `wait?` shows clue 2, and `saw 5` then wins 10 and not 15. A test expects `wait`, so it looks
  deliberate. Should it go, or be written down?
- **The game plays on when it can't print.** `echo 'saw 5' | tmp/main --seed 1 --journal j
  >/dev/full` makes and saves the bet, though no question was shown. Only at the end does it
  complain, with exit code 101, which NOTES.md doesn't have. Should it stop before the move?

### What else I tried, with nothing wrong
- **Faults inside a save.** 2,750 runs of the built program, each with a kill or an error at one
  system call of opening or saving, for every kind of move and for a new duel. No result was shown
  unsaved, and a move that failed could be made again, leaving no stray file. A failed move stood
  only in the case that NOTES.md allows.
- **Races, step by step.** In 307, one run was held at each system call in turn while another
  played, from no journal, an unfinished duel and a finished one. Just one result was shown and kept.
- **Upgrading.** 400 journals that the game wrote before there were swaps (d099646), left at random
  points, carried on word for word as they did in that version.
- **A real terminal.** Ctrl-C, Ctrl-D, a hangup, a stop and continue, and editing keys, at a
  question and partway through a reply. Also closed and non-blocking input, and CRLF.
- **A long journal.** A duel that was killed in round 5,999 resumed at once with all 11,996 riddles,
  and the next duel kept 40.
- **The catalog.** I read every entry. By a separate model, the chance that the computer fails to
  disguise a given thing is under one in a billion, for every thing and either taste.
- **Options and stakes.** Repeated, empty and malformed options, and stakes such as `5.0` and `0x5`.
