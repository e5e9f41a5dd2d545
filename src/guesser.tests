expect stake_for(1, 1, 3, 30) == 5
expect stake_for(1, 1, 3, 2) == 2
expect stake_for(6, 10, 2, 30) == 3
expect stake_for(1, 2, 1, 30) == 3
expect stake_for(1, 3, 1, 30) is none
expect stake_for(1, 10, 4, 30) is none
expect stake_for(1, 1, 0, 30) == 1

const fridge_trick = View { shown: [:purr, :run], hidden_count: 2 }

test "it waits while many things are as likely" {
  expect hunch(View { shown: [:teeth], hidden_count: 3 }, Taste(), 30, 0).stake is none
}

test "it falls for a stranger's trick" {
  expect hunch(fridge_trick, Taste(), 30, 0) == Hunch { thing: :cat, percent: 67, stake: 4 }
}

test "after that trick it passes over the cat, and stakes on the most stretched reading" {
  var setter = Taste()
  setter.learn(:fridge, fridge_trick.shown)
  luck = each(0..6)
  tied = [Thing.computer, :fridge, :washer]
  expect hunch(fridge_trick, setter, 30, luck)
    == Hunch { thing: tied[luck % 3], percent: 30, stake: none }
  expect hunch(View { shown: [:purr, :run, :freeze], hidden_count: 1 }, setter, 30, luck)
    == Hunch { thing: :computer, percent: 57, stake: 3 }
}

test "luck chooses among equals" {
  view = View { shown: [:teeth], hidden_count: 3 }
  expect [0, 1, 2].map(luck => hunch(view, Taste(), 30, luck).thing) == [:baby, :cat, :dog]
}
