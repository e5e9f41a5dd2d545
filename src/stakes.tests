expect stake_limit(2, 30) == 5
expect stake_limit(2, 3) == 3
expect stake_limit(0, 30) == 1

test "an early right answer wins the stake, and the stake again for each hidden clue" {
  var score = Score()
  expect score.settle(:you, 4, 3, true) == 16
  expect score.of(:you) == 66 and score.of(:computer) == 34
}

test "a wrong answer gives the setter the stake, however early it is" {
  var score = Score()
  expect score.settle(:computer, 4, each(1..5), false) == 4
  expect score.of(:you) == 54 and score.of(:computer) == 46
}

test "a right answer after the last clue wins nothing" {
  var score = Score()
  expect score.settle(:computer, 1, 0, true) == 0
  expect score.of(:computer) == 50
}

test "nobody pays more than they have" {
  var score = Score()
  expect score.settle(:you, 5, 4, true) == 25
  expect score.settle(:you, 5, 3, true) == 20
  expect score.settle(:you, 5, 4, true) == 5
  expect score.of(:computer) == 0
}
