expect stake_for(1, 1, 3, 30, 70) == 5
expect stake_for(1, 1, 3, 2, 70) == 2
expect stake_for(6, 10, 2, 30, 70) == 3
expect stake_for(1, 2, 1, 30, 70) == 3
expect stake_for(1, 3, 1, 30, 70) is none
expect stake_for(1, 10, 4, 30, 70) is none
expect stake_for(1, 1, 0, 30, 70) == 1

// A stake is cut to the least that wins all that the setter has.
expect stake_for(1, 1, 2, 99, 1) == 1
expect stake_for(1, 1, 2, 93, 7) == 3
expect stake_for(1, 1, 2, 87, 13) == 5
expect stake_for(44, 100, 1, 50, 50) == 3
expect stake_for(44, 100, 1, 98, 2) == 1

// The cut stake has to promise a profit, but needn't also pay for the chances that it gives up.
expect stake_for(44, 100, 1, 99, 1) is none
expect stake_for(50, 100, 1, 99, 1) is none
expect stake_for(51, 100, 4, 99, 1) == 1

// A poor setter never makes it bolder, and after the last clue it always stakes 1.
expect stake_for(3, 10, 4, 95, 5) is none
expect stake_for(1, 1, 0, 99, 1) == 1

const purr_and_run = View { shown: [:purr, :run], hidden_count: 2 }

test "it waits while many things are as likely" {
  expect hunch(View { shown: [:teeth], hidden_count: 3 }, Taste(), Familiar(), 30, 70, 0).stake
    is none
}

test "it falls for a stranger's trick" {
  expect hunch(purr_and_run, Taste(), Familiar(), 30, 70, 0)
    == Hunch { thing: :cat, percent: 67, stake: 4 }
}

test "after that trick it passes over the cat, and stakes on the most stretched reading" {
  var setter = Taste()
  setter.learn(:fridge, purr_and_run.shown)
  luck = each(0..6)
  tied = [Thing.computer, :fridge, :washer]
  expect hunch(purr_and_run, setter, Familiar(), 30, 70, luck)
    == Hunch { thing: tied[luck % 3], percent: 30, stake: none }
  expect hunch(
    View { shown: [:purr, :run, :freeze], hidden_count: 1 },
    setter,
    Familiar(),
    30,
    70,
    luck,
  ) == Hunch { thing: :computer, percent: 57, stake: 3 }
}

test "luck chooses among equals" {
  view = View { shown: [:teeth], hidden_count: 3 }
  expect [0, 1, 2].map(luck => hunch(view, Taste(), Familiar(), 30, 70, luck).thing)
    == [:baby, :cat, :dog]
}
