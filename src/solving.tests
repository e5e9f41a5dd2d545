expect parse_guess("", false, 5) is none
expect parse_guess("wait", false, 5) is none
expect parse_guess("comb 3", false, 5) == Guess { thing: :comb, stake: 3 }
expect parse_guess("a washing machine 5", false, 5) == Guess { thing: :washer, stake: 5 }
expect parse_guess("comb", false, 5) fails :no_stake
expect parse_guess("unicorn 3", false, 5) fails :unknown_thing
expect parse_guess("comb 3", false, 2) fails :stake_out_of_range

test "a stake has to be a number in range" {
  stake = each("0", "6", "-1", "all", "99999999999999999999")
  expect parse_guess("comb {stake}", false, 5) fails :stake_out_of_range
}

// After the last clue, there's no waiting and no need for a stake.
expect parse_guess("", true, 1) fails :unknown_thing
expect parse_guess("comb", true, 1) == Guess { thing: :comb, stake: 1 }
expect parse_guess("give up", true, 1) == Guess { thing: none, stake: 1 }
