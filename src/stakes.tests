expect stake_limit(2, 30) == 5
expect stake_limit(2, 3) == 3
expect stake_limit(0, 30) == 1

test "an early right answer wins the stake for each hidden clue" {
  var score = Score()
  expect score.settle(:you, 4, 3, true) == 12
  expect score.of(:you) == 42 and score.of(:computer) == 18
}

test "a wrong answer gives the setter the stake, however early it is" {
  var score = Score()
  expect score.settle(:computer, 4, each(1..5), false) == 4
  expect score.of(:you) == 34 and score.of(:computer) == 26
}

test "a right answer after the last clue wins one point" {
  var score = Score()
  expect score.settle(:computer, 1, 0, true) == 1
  expect score.of(:computer) == 31
}

test "nobody pays more than they have" {
  var score = Score()
  expect score.settle(:you, 5, 4, true) == 20
  expect score.settle(:you, 5, 4, true) == 10
  expect score.of(:computer) == 0
}
