// A riddle in play, whose clues are revealed one at a time.
import ./catalog { all_true_of }
import ./riddle { Riddle }
import ./traits { Trait }

pub type Round {
  pub readonly riddle: Riddle,
  pub readonly shown: List<Trait>,
  pub readonly hidden: List<Trait>,
}
  // In whatever order they're revealed, the clues are the riddle's own.
  claim is_permutation(@shown + @hidden, @riddle.clues)
  claim all_true_of(@riddle.answer, @shown)

// All that the guesser may know about a round.
pub data View { shown: List<Trait>, hidden_count: Size }

pub fn Round.new(take riddle: Riddle) -> Round {
  claim result.shown.is_empty() and result.hidden == old riddle.clues

  Round { shown: [], hidden: riddle.clues, riddle }
}

// Reveals the hidden clue at this position.
pub fn Round.reveal_at(edit self, at: Size) -> Trait {
  require at < @hidden.size

  claim result == (old @hidden)[at] and @shown == old @shown + [result]
  claim @riddle == old @riddle

  clue = @hidden.remove(at)
  @shown.push(clue)
  clue
}

pub fn Round.view(self) -> View { View { shown: @shown, hidden_count: @hidden.size } }

// The clues revealed before the last one. Those still hidden have tricked nobody.
pub fn Round.lures(self) -> [Trait] { @shown.first_items(@riddle.lures().size) }

test "the setter can reveal the clues in any order" {
  var round = Round(Riddle(:comb, [:teeth, :spine, :tail, :pocket]))
  expect round.reveal_at(2) == :tail
  expect round.reveal_at(0) == :teeth
  expect round.hidden == [:spine, :pocket]
  expect round.lures() == [:tail, :teeth]
  expect round.view() == View { shown: [:tail, :teeth], hidden_count: 2 }

  expect round.reveal_at(1) == :pocket
  expect round.reveal_at(0) == :spine
  expect round.lures() == [:tail, :teeth, :pocket]
}
