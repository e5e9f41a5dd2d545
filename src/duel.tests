import ./catalog { Sense, traits_of }
import ./riddle { Riddle }
import ./samples { comb, duel_with, fridge, revealed }

fn comb_after(count: Int) -> Round { revealed(comb, count) }

// Reveals the clues in order until the computer stakes on a guess.
fn Duel.let_computer_guess(edit self, take riddle: Riddle, luck: Size) -> Outcome {
  var round = Round(riddle)
  loop {
    _ = round.reveal_at(0)
    hunch = @computer_hunch(round, luck)
    if hunch.stake is some(stake) { return @finish(round, Guess { thing: hunch.thing, stake }) }
  }
}

fn Duel.give_up(edit self) { _ = @finish(comb_after(4), Guess { thing: none, stake: 1 }) }

test "the sides take turns until the rounds are played" {
  var duel = Duel(2), setters = List<Side>()
  while not duel.is_over() {
    setters.push(duel.setter)
    duel.give_up()
  }

  expect setters == [:computer, :you, :computer, :you]
}

test "a duel ends early when someone has no points left" {
  var duel = Duel(9)
  expect duel.finish(comb_after(1), Guess { thing: :comb, stake: 5 }).points == 20
  _ = duel.finish(comb_after(1), Guess { thing: :dog, stake: 5 })
  expect duel.finish(comb_after(1), Guess { thing: :comb, stake: 5 }).points == 20
  expect not duel.is_over()
  expect duel.finish(comb_after(1), Guess { thing: :dog, stake: 5 }).points == 5
  expect duel.is_over()
}

test "the computer stakes no more than it has left" {
  var duel = Duel(9)
  _ = duel.finish(comb_after(1), Guess { thing: :comb, stake: 5 })
  _ = duel.finish(comb_after(1), Guess { thing: :dog, stake: 4 })
  _ = duel.finish(comb_after(1), Guess { thing: :comb, stake: 5 })
  _ = duel.finish(comb_after(1), Guess { thing: :dog, stake: 5 })
  _ = duel.finish(comb_after(4), Guess { thing: :dog, stake: 1 })
  expect duel.score.of(:computer) == 2
  giveaway = revealed(Riddle(:comb, [:pocket, :tail, :teeth, :spine]), 3)
  expect duel.computer_hunch(giveaway, 0) == Hunch { thing: :comb, percent: 100, stake: 2 }
}

test "when it's sure, the computer stakes the least that wins all that the player has" {
  (points, stake) = each((1, 1), (3, 1), (4, 2), (7, 3), (12, 4), (13, 5), (50, 5))
  giveaway = revealed(Riddle(:fridge, [:run, :bulb, :freeze, :open]), 2)
  expect duel_with(:you, points).computer_hunch(giveaway, 0)
    == Hunch { thing: :fridge, percent: 100, stake }
}

test "the computer doesn't risk a point on an even chance to win one" {
  toss_up = revealed(Riddle(:fridge, [:purr, :freeze, :light, :kitchen]), 3)
  expect duel_with(:you, 50).computer_hunch(toss_up, 0) is Hunch { percent: 50, stake: some(3), .. }
  expect duel_with(:you, 1).computer_hunch(toss_up, 0) is Hunch { percent: 50, stake: none, .. }
}

test "after a trick, honesty can be the trick" {
  trick = Riddle(:fridge, [:purr, :run, :freeze, :plug, :kitchen])
  var duel = Duel(3)
  duel.give_up()
  expect not duel.let_computer_guess(trick, 0).is_right
  expect duel.as_setter.likes_tricks()

  duel.give_up()
  expect not duel.let_computer_guess(Riddle(:cat, [:purr, :run, :freeze, :climb]), 0).is_right
}

test "a guesser who sees through tricks gets a stretched decoy next" {
  var duel = Duel(3)
  _ = duel.finish(comb_after(each(2, 3)), Guess { thing: :comb, stake: 1 })
  expect duel.as_guesser.likes_tricks()
  expect duel.as_setter == Taste()
}

test "an answer after the last clue says nothing about the guesser" {
  var duel = Duel(3)
  _ = duel.finish(comb_after(4), Guess { thing: :comb, stake: 1 })
  expect duel.as_guesser == Taste()
}

test "a setter is judged by the clues that they revealed, but never by a riddle's last" {
  (count, learned) = each((1, 1), (2, 2), (3, 3), (4, 3))
  var duel = Duel(3)
  duel.give_up()
  _ = duel.finish(comb_after(count), Guess { thing: :dog, stake: 1 })
  expect duel.as_setter.recent == List.filled(learned, Sense.stretched)
  expect duel.as_guesser == Taste()
}

test "a wrong guess shows how the guesser read the clues, and not how they were meant" {
  var duel = Duel(3)
  _ = duel.finish(comb_after(2), Guess { thing: :dog, stake: 1 })
  expect duel.as_guesser.recent == [:obvious, :obvious]
}

test "the computer composes the same riddle, whatever is familiar" (seed: Int) {
  var duel = Duel(3), rng = random.new(seed), same_rng = random.new(seed)
  trap = duel.computer_trap(edit rng)
  duel.familiar.remember(trap.riddle.answer, trap.riddle.clues)
  expect duel.computer_trap(edit same_rng) == trap
}

test "the computer doesn't reuse an answer that the player has set" {
  var duel = Duel(3), rng = random.new(0)
  duel.used_answers = Set.of(Thing.all.filter(thing => thing is not :comb | :fridge | :saw))
  _ = duel.finish(revealed(Riddle(:fridge, [:purr, :freeze, :metal]), 1), Guess {
    thing: none,
    stake: 1,
  })

  duel.give_up()  // The player's riddle is about the comb.
  for _ in 0..20 { expect duel.computer_trap(edit rng).riddle.answer == :saw }
}

test "the computer takes the one unused answer, for a player of either taste" (seed: Int) {
  var duel = Duel(3), rng = random.new(seed)
  if each(false, true) { duel.as_guesser.learn(:comb, [:teeth, :spine, :tail]) }

  for unused in Thing.all {
    duel.used_answers = Set.of(Thing.all.filter(thing => thing != unused))
    expect duel.computer_trap(edit rng).riddle.answer == unused
  }
}

test "the computer doesn't repeat an answer in 30 rounds, and never runs out of riddles" {
  var duel = Duel(100), rng = random.new(3), answers = List<Thing>()
  while not duel.is_over() {
    trap = duel.computer_trap(edit rng)
    answers.push(trap.riddle.answer)
    _ = duel.finish(revealed(trap.riddle, 1), Guess { thing: none, stake: 1 })
    duel.give_up()
  }

  expect answers.size == 100
  expect Set.of(answers[..30]).size == 30
}

test "the computer is only ever wrong by guessing early" (answer: Thing, seed: Int, luck: Size) {
  var rng = random.new(seed)
  riddle = Riddle(answer, rng.sample(traits_of(answer), 5)) catch _ { return }
  expect Duel(1).computer_hunch(revealed(riddle, riddle.clues.size), luck)
    == Hunch { thing: answer, percent: 100, stake: 1 }
}

test "a finished riddle is listed in the solution's order, with what the player gained" {
  var duel = Duel(3), round = comb_after(0)
  _ = round.reveal_at(2)
  _ = duel.finish(round, Guess { thing: :comb, stake: 2 })
  _ = duel.finish(round, Guess { thing: :comb, stake: 1 })
  duel.give_up()
  expect duel.past_riddles[0].clues == [:tail, :teeth, :spine, :pocket]
  expect duel.past_riddles.map(past => (past.setter, past.gain))
    == [(:computer, 8), (:you, -4), (:computer, -1)]
}

test "a rematch starts level, and keeps both tastes" {
  var duel = Duel(3)
  _ = duel.finish(comb_after(2), Guess { thing: :dog, stake: 5 })
  _ = duel.finish(comb_after(3), Guess { thing: :dog, stake: 1 })
  duel.give_up()

  next = duel.rematch(7)
  expect next.rounds == 7 and next.round_number == 1 and next.setter is :computer
  expect next.score == Score()
  expect next.as_guesser.recent == [:obvious, :obvious]
  expect next.as_setter.recent == [:stretched, :stretched, :stretched]
}

test "a rematch knows the clues of the last 40 riddles, and avoids the answers of the last 8" {
  later = each(0, 7, 8, 39, 40)
  var duel = Duel(100)
  _ = duel.finish(revealed(fridge, 1), Guess { thing: none, stake: 1 })
  for _ in 0..later { duel.give_up() }

  // A duel in which no riddle is finished makes no difference.
  next = each(duel.rematch(1), duel.rematch(1).rematch(1))
  expect next.past_riddles.size == min(later + 1, 40)
  expect next.familiar.has(:fridge, :metal) == (later < 40)
  expect next.used_answers.has(:fridge) == (later < 8)
}
