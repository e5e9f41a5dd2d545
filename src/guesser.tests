expect stake_for(1, 1, 3, 30) == 5
expect stake_for(1, 1, 3, 2) == 2
expect stake_for(6, 10, 2, 30) == 3
expect stake_for(1, 2, 1, 30) == 3
expect stake_for(1, 3, 1, 30) is none
expect stake_for(1, 10, 4, 30) is none
expect stake_for(1, 1, 0, 30) == 1

const fridge_trick = View { shown: [:purr, :run], hidden_count: 2 }

test "it waits while many things are as likely" {
  expect hunch(View { shown: [:teeth], hidden_count: 3 }, Taste(), 30, 0).stake is none
}

test "it falls for a stranger's trick" {
  expect hunch(fridge_trick, Taste(), 30, 0) == Hunch { thing: :cat, percent: 67, stake: 4 }
}

test "it doesn't fall for the same trick twice" {
  var setter = Taste()
  setter.learn(:fridge, fridge_trick.shown)
  expect hunch(fridge_trick, setter, 30, each(0..6)).thing != :cat
}

test "luck chooses among equals" {
  view = View { shown: [:teeth], hidden_count: 3 }
  expect [0, 1, 2].map(luck => hunch(view, Taste(), 30, luck).thing) == [:baby, :cat, :dog]
}
