// Riddles for tests to set. They're found from the catalog's entries, and not by the game's code.
import random { Rng }
import ./things { Thing }
import ./traits { Trait }

pub fn is_listed(thing: Thing, clue: Trait) -> Bool {
  clue.entry().obvious.has(thing) or clue.entry().stretched.any(((holder, _)) => holder == thing)
}

// The things that are listed under all of these clues.
pub fn holders(clues: [Trait]) -> List<Thing> {
  Thing.all.filter(thing => clues.all(clue => is_listed(thing, clue)))
}

// Looks for this many clues that begin with the opening, and fit just the answer.
pub fn fair_clues(answer: Thing, opening: [Trait], count: Size, edit rng: Rng) -> List<Trait>? {
  others = Trait.all.filter(clue => is_listed(answer, clue) and not opening.has(clue))
  for _ in 0..30 {
    clues = copy opening + rng.sample(others, count - opening.size)
    if clues.size == count and holders(clues) == [answer] { return clues }
  }

  none
}

pub fn typed(clues: [Trait]) -> Text { clues.map(clue => clue.name).join(" ") }
