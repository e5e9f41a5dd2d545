# Fair but Misleading Riddles

A riddle duel for the terminal, in which every clue must be true.
