import ./riddle { Riddle }

expect payment(:you, Outcome { is_right: true, points: 12 }) == "You win 12 points."
expect payment(:you, Outcome { is_right: false, points: 1 }) == "I win 1 point."
expect payment(:computer, Outcome { is_right: true, points: 4 }) == "I win 4 points."
expect payment(:computer, Outcome { is_right: false, points: 3 }) == "You win 3 points."
expect payment(:you, Outcome { is_right: true, points: 0 }) == "No points change hands."

test "the solution explains the clues in the order that they were revealed" {
  var round = Round(Riddle(:comb, [:teeth, :pocket, :tail]))
  _ = round.reveal_at(2)
  expect latest_clue(round) == "Clue 1 of 3 [tail]: I have a tail."
  expect solution(round, Guess { thing: :dog, stake: 1 }) == """
    The answer is the comb.
      1. I have a tail (the thin end, for partings).
      2. I have teeth (a row of them, for your hair).
      3. I fit in a pocket.
    Clue 3 rules out the dog.
    """
}

test "whoever has more points wins the duel" {
  var score = Score()
  expect verdict(score) == "The duel is a draw."
  _ = score.settle(:you, 1, 1, false)
  expect verdict(score).starts_with("I win the duel, 51 to 49")
  _ = score.settle(:you, 1, 1, true)
  expect verdict(score).starts_with("You win the duel, 51 to 49")
}
