import random
import ./samples { comb, fridge, revealed }
import ./things { Thing }

fn new_rivalry(rounds: RoundCount) -> Rivalry { Rivalry(Duel(rounds), random.new(1)) }

// Ends the turn with this bet, after the first clue of a riddle about the comb.
fn Rivalry.bet(edit self, thing: Thing, stake: Int) {
  _ = @finish(revealed(comb, 1), Guess { thing, stake }, @rng)
}

test "a duel is counted when its last riddle is over, and a rematch keeps the count" {
  (stake, winner) = each((1, some(Side.computer)), (2, none), (3, some(Side.you)))
  var rivalry = new_rivalry(1)
  rivalry.bet(:dog, 2)
  expect rivalry.winners.is_empty() and not rivalry.is_between_duels()

  rivalry.bet(:dog, stake)
  expect rivalry.winners == [winner] and rivalry.is_between_duels()

  next = rivalry.rematch(1, random.new(2))
  expect next.winners == [winner] and not next.is_between_duels()
}

test "a duel that ends early is counted too" {
  var rivalry = new_rivalry(9)
  for thing in [Thing.comb, :dog, :comb, :dog] { rivalry.bet(thing, 5) }
  expect rivalry.winners == [some(Side.you)]
}

test "resigning is a loss even when ahead, and keeps only the finished riddles" {
  var rivalry = new_rivalry(4)
  rivalry.bet(:comb, 5)
  rivalry.advance(:set(fridge, [:run], has_swapped: false))
  rivalry.resign()
  expect rivalry.winners == [some(Side.computer)]

  next = rivalry.rematch(4, random.new(2))
  expect next.duel.past_riddles.map(past => past.answer) == [:comb]
  expect next.duel.as_setter.recent.is_empty() and next.progress is :no_moves
}

test "a swap is used up until its riddle is over, and a refused one isn't" {
  var rivalry = new_rivalry(4), round = Round(comb)
  rivalry.bet(:dog, 1)
  rivalry.advance(:set(comb, [], has_swapped: false))
  expect rivalry.swap(edit round, :spine, :purr) fails riddle.Refusal.untrue(:purr)
  expect rivalry.progress == :set(comb, [], has_swapped: false)

  rivalry.swap(edit round, :spine, :handle)
  swapped = Riddle(:comb, [:teeth, :handle, :tail, :pocket])
  expect rivalry.progress == :set(swapped, [], has_swapped: true)
  rivalry.advance(:set(swapped, [:teeth], has_swapped: true))
  expect rivalry.progress.has_swapped()

  if each(false, true) { rivalry.resign() } else { rivalry.bet(:dog, 1) }
  expect not rivalry.progress.has_swapped()
}
