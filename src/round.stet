// A riddle in play, whose clues are revealed one at a time.
import ./catalog { all_true_of }
import ./riddle { Riddle, is_fair }
import ./traits { Trait }

pub type Round {
  pub readonly riddle: Riddle,
  pub readonly shown: List<Trait>,
  pub readonly hidden: List<Trait>,
}
  // In whatever order they're revealed, the clues are the riddle's own.
  claim is_permutation(@shown + @hidden, @riddle.clues)
  claim all_true_of(@riddle.answer, @shown)

// All that the guesser may know about a round.
pub data View { shown: List<Trait>, hidden_count: Size }

pub fn Round.new(take riddle: Riddle) -> Round {
  claim result.shown.is_empty() and result.hidden == old riddle.clues

  Round { shown: [], hidden: riddle.clues, riddle }
}

// Reveals the hidden clue at this position.
pub fn Round.reveal_at(edit self, at: Size) -> Trait {
  require at < @hidden.size

  claim result == (old @hidden)[at] and @shown == old @shown + [result]
  claim @riddle == old @riddle

  clue = @hidden.remove(at)
  @shown.push(clue)
  clue
}

pub type SwapRefusal = not_hidden(Trait) | already_there(Trait)

// Puts a new clue in a hidden one's place. If the riddle would no longer be fair, this fails as
// `Riddle.new` does.
pub fn Round.swap(edit self, outgoing: Trait, incoming: Trait) {
  // The thing, the revealed clues and the number hidden stay, and a refusal changes nothing.
  claim @riddle.answer == old @riddle.answer and @shown == old @shown
  claim @hidden.size == old @hidden.size
  claim if fails { identical(self, old self) }

  // Every swap of a hidden clue for a new one is made, so long as the riddle stays fair.
  spec wanted = (old @riddle.clues).map(clue => if clue == outgoing { incoming } else { clue })
  claim succeeds
    == ((old @hidden).has(outgoing)
      and not (old @riddle.clues).has(incoming)
      and is_fair(@riddle.answer, wanted))

  // The new clue takes the old one's place, and the old one is gone from the riddle.
  claim if succeeds { @riddle.clues == wanted and not @riddle.clues.has(outgoing) }
  claim if succeeds {
    every at, clue in old @hidden {
      @hidden[at] == if clue == outgoing { incoming } else { clue }
    }
  }

  if not @hidden.has(outgoing) { fail SwapRefusal.not_hidden(outgoing) }
  if @riddle.clues.has(incoming) { fail SwapRefusal.already_there(incoming) }

  proof swap_keeps_clues(self, outgoing, incoming)
  @riddle = Riddle(@riddle.answer, replaced(@riddle.clues, outgoing, incoming))
  @hidden = replaced(@hidden, outgoing, incoming)
}

// A hidden clue isn't among the revealed ones, so replacing it leaves those alone.
proof fn swap_keeps_clues(round: Round, outgoing: Trait, incoming: Trait) {
  require round.hidden.has(outgoing)

  claim is_permutation(
    round.shown + replaced(round.hidden, outgoing, incoming),
    replaced(round.riddle.clues, outgoing, incoming),
  )

  clues = round.shown + round.hidden
  hidden_is_not_shown(round, outgoing)
  prove replaced(clues, outgoing, incoming)
    == round.shown + replaced(round.hidden, outgoing, incoming)
}

proof fn hidden_is_not_shown(round: Round, clue: Trait) {
  require round.hidden.has(clue)

  claim not round.shown.has(clue)
}

pub fn replaced(clues: [Trait], outgoing: Trait, incoming: Trait) -> List<Trait> {
  clues.map(clue => if clue == outgoing { incoming } else { clue })
}

pub fn Round.view(self) -> View { View { shown: @shown, hidden_count: @hidden.size } }

// The clues revealed before the last one. Those still hidden have tricked nobody.
pub fn Round.lures(self) -> [Trait] { @shown.first_items(@riddle.lures().size) }
