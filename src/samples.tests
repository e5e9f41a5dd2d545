// Riddles, rounds and duels for tests to start from. `holders` and `fair_clues` find riddles from
// the catalog's entries, and not by the game's code.
import random { Rng }
import ./duel { Duel, Guess }
import ./riddle { Riddle }
import ./round { Round }
import ./stakes { Points, Side, opponent }
import ./things { Thing }
import ./traits { Trait }

pub const comb = Riddle(:comb, [:teeth, :spine, :tail, :pocket])
pub const fridge = Riddle(:fridge, [:run, :purr, :freeze, :metal])

// A round in which the riddle's first few clues have been revealed.
pub fn revealed(take riddle: Riddle, count: Int) -> Round {
  var round = Round(riddle)
  for _ in 0..count { _ = round.reveal_at(0) }
  round
}

pub fn is_listed(thing: Thing, clue: Trait) -> Bool {
  clue.entry().obvious.has(thing) or clue.entry().stretched.any(((holder, _)) => holder == thing)
}

// The things that are listed under all of these clues.
pub fn holders(clues: [Trait]) -> List<Thing> {
  Thing.all.filter(thing => clues.all(clue => is_listed(thing, clue)))
}

// Looks for this many clues that begin with the opening, and fit just the answer.
pub fn fair_clues(answer: Thing, opening: [Trait], count: Size, edit rng: Rng) -> List<Trait>? {
  others = Trait.all.filter(clue => is_listed(answer, clue) and not opening.has(clue))
  for _ in 0..30 {
    clues = copy opening + rng.sample(others, count - opening.size)
    if clues.size == count and holders(clues) == [answer] { return clues }
  }

  none
}

pub fn typed(clues: [Trait]) -> Text { clues.map(clue => clue.name).join(" ") }

// A duel in which this side sets the next riddle, and has so many points. It gets there a point at
// a time, by riddles about the comb.
pub fn duel_with(setter: Side, points: Points) -> Duel {
  round = revealed(Riddle(:comb, [:pocket, :teeth, :tail]), 3)
  var duel = Duel(1000)
  while duel.setter != setter or duel.score.of(setter) != points {
    guesser = opponent(duel.setter)
    has_too_many = duel.score.of(guesser) > if guesser == setter { points } else { 100 - points }
    _ = duel.finish(round, Guess { thing: if has_too_many { none } else { :comb }, stake: 1 })
  }

  duel
}
