// Whole duels and rivalries: some that are written out, and many that referee.tests plays at
// random.
import server/scenarios
import /src/referee
import ./helpers { fridge_trick, one_round, play, with_game }

test "the README's duel goes as it's shown" with scenarios {
  with_game(() => {
    text = play(one_round, ["wait", "saw 5"] + fridge_trick + ["run", "purr"])
    expect text.contains("or Enter to wait.\n\nRight! The answer is the saw.")
    expect text.contains("I run.\nThe baby, perhaps? I'm only 12% sure, so I'll wait.")
    expect text.contains("I purr.\nI'm 67% sure that it's the cat, and I stake 4 on it!")
    expect text.ends_with("You win the duel, 64 to 36. Well misled!\n")
  })
}

test "a whole duel, won by seeing through one trick and playing another" with scenarios {
  with_game(() => {
    text = play(one_round, ["", "The saw, 5!", "fridge", "run, purr, freeze, metal", "", ""])
    expect text.contains("Clue 2 of 3 [eat]: I eat.\n> Pays 2 to 1.")
    expect text.contains("Right! The answer is the saw.")
    expect text.contains("You win 10 points.\nYou have 60, and I have 40.\n")
    expect text.ends_with("""
      Clue 2 of 4 [purr]: I purr.
      I'm 67% sure that it's the cat, and I stake 4 on it!

      The answer is the fridge.
        1. I run (so you'd better catch it).
        2. I purr (all night long).
        3. I freeze.
        4. I'm mostly metal.
      Clue 4 rules out the cat.
      You win 4 points.
      So you like to stretch a word. I'll remember that.
      You have 64, and I have 36.

      You win the duel, 64 to 36. Well misled!

      """)
  })
}

test "a referee finds no rule broken in a duel of random moves" (seed: Int) with scenarios {
  with_game(() => { _ = referee.play_duel(5, seed) })
}

test "a referee finds no rule broken in a duel that goes on until the player has nothing"
    with scenarios {
  with_game(() => { expect referee.play_duel(20, each(0..8)) == 0 })
}

test "a referee finds no rule broken in a rivalry whose runs are often killed" with scenarios {
  with_game(() => { expect referee.play_rivalry(8, 4, each(0..4)) > 0 })
}
