fn Taste.favorite(self, clues: [Trait]) -> Thing? { @suspects(clues).first()?.thing }

expect Taste().suspects([:purr, :freeze, :light])
  == [Suspect { thing: :computer, weight: 20 }, Suspect { thing: :fridge, weight: 20 }]

expect Taste().suspects([:purr, :paper]).is_empty()

test "a stranger's clues are taken at face value, and a trickster's aren't" {
  var taste = Taste()
  expect taste.favorite([:purr, :run]) == :cat
  expect not taste.likes_tricks()

  taste.learn(:comb, [:teeth, :spine, :tail])
  expect taste.favorite([:purr, :run]) == :computer
  expect taste.likes_tricks()
}

test "old tricks are forgotten" {
  var taste = Taste()
  for _ in 0..50 { taste.learn(:comb, [:teeth, :spine, :tail]) }
  for _ in 0..2 { taste.learn(:dog, [:teeth, :spine, :tail]) }
  expect not taste.likes_tricks()
}

test "just the last six clues are remembered, oldest first" {
  var taste = Taste()
  taste.learn(:comb, [:teeth, :spine, :tail, :pocket])
  taste.learn(:fridge, [:freeze, :purr])
  expect taste.recent == [:stretched, :stretched, :stretched, :obvious, :obvious, :stretched]

  taste.learn(:dog, [:teeth])
  expect taste.recent == [:stretched, :stretched, :obvious, :obvious, :stretched, :obvious]
}

test "a false clue teaches nothing" {
  var taste = Taste()
  taste.learn(:comb, [:purr])
  expect taste == Taste()
}

test "a familiar clue counts for its thing at twice the larger weight, however often it's used" {
  var taste = Taste(), familiar = Familiar()
  for _ in 0..each(1, 3) { familiar.remember(:fridge, [:run, :purr, :freeze, :metal]) }

  expect taste.likelihood(:fridge, [:purr, :freeze, :plug], familiar) == 10 * 10 * 5

  taste.learn(:fridge, [:run, :purr])
  expect taste.suspects([:run, :purr], familiar).map(suspect => (suspect.thing, suspect.weight))
    == [(:fridge, 400), (:computer, 100), (:washer, 100), (:cat, 25)]
}

test "a taste always leans one way" (taste: Taste) {
  expect taste.weight(:obvious) != taste.weight(:stretched)
}
