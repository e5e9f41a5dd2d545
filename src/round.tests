import ./samples { comb, fridge, revealed }

test "the setter can reveal the clues in any order" {
  var round = Round(comb)
  expect round.reveal_at(2) == :tail
  expect round.reveal_at(0) == :teeth
  expect round.hidden == [:spine, :pocket]
  expect round.lures() == [:tail, :teeth]
  expect round.view() == View { shown: [:tail, :teeth], hidden_count: 2 }

  expect round.reveal_at(1) == :pocket
  expect round.reveal_at(0) == :spine
  expect round.lures() == [:tail, :teeth, :pocket]
}

test "a swapped clue takes the old one's place, among the hidden clues and in the riddle" {
  var round = Round(Riddle(:fridge, [:run, :bulb, :freeze, :metal]))
  _ = round.reveal_at(2)
  round.swap(:bulb, :purr)
  expect round.riddle == fridge
  expect round.shown == [:freeze] and round.hidden == [:run, :purr, :metal]
}

test "a swap that can't be made gives its reason, and changes nothing" {
  var round = revealed(fridge, 1)
  before = copy round
  expect round.swap(:run, :bulb) fails SwapRefusal.not_hidden(:run)
  expect round.swap(:bulb, :light) fails SwapRefusal.not_hidden(:bulb)
  expect round.swap(:purr, :run) fails SwapRefusal.already_there(:run)
  expect round.swap(:purr, :purr) fails SwapRefusal.already_there(:purr)
  expect round.swap(:purr, :teeth) fails riddle.Refusal.untrue(:teeth)
  expect round.swap(:metal, :kitchen) fails riddle.Refusal.also_fits(:cat)
  expect round == before
}
