// The clues that are familiar for each thing, from the riddles that it was the answer to.
import bytes { Bytes }
import ./catalog { fits, is_true }
import ./things { Thing }
import ./traits { Trait }

pub type Familiar { pairs: Set<(Thing, Trait)> = Set() }
  claim every pair in @pairs { is_true(pair.0, pair.1) }

pub Familiar is Bytes

pub fn Familiar.new() -> Familiar { Familiar {} }

pub const nothing_familiar = Familiar()

pub fn Familiar.has(self, thing: Thing, clue: Trait) -> Bool { @pairs.has((thing, clue)) }

pub spec fn Familiar.has_all(self, thing: Thing, clues: [Trait]) -> Bool {
  every clue in clues { @has(thing, clue) }
}

pub fn Familiar.remember(edit self, answer: Thing, clues: [Trait]) {
  require fits(answer, clues)

  claim every thing: Thing {
    every clue: Trait {
      @has(thing, clue) == ((old self).has(thing, clue) or (thing == answer and clues.has(clue)))
    }
  }

  for clue in clues { @pairs.add((answer, clue)) }
}
