// Questions about the catalog: what's true of a thing, and which things fit some clues.
import ./things { Thing }
import ./traits { Trait }

pub type Sense = obvious | stretched

// The entries as a grid, by trait and then by thing, since a search asks about them very often.
const senses: List<List<Sense?>> =
  Trait.all.map(clue => { Thing.all.map(thing => listed_sense(thing, clue)) })

fn listed_sense(thing: Thing, clue: Trait) -> Sense? {
  if clue.entry().obvious.has(thing) { return :obvious }
  if excuse(thing, clue) is none { none } else { :stretched }
}

// Returns the sense in which the clue is true of the thing, or none if it's false.
pub fn sense(thing: Thing, clue: Trait) -> Sense? { senses[Int(clue)][Int(thing)] }

// Says why a stretched clue is true of the thing. Any other clue has no excuse.
pub fn excuse(thing: Thing, clue: Trait) -> Text? {
  for (holder, why) in clue.entry().stretched {
    if holder == thing { return why }
  }

  none
}

pub fn is_true(thing: Thing, clue: Trait) -> Bool { sense(thing, clue) is not none }

pub spec fn all_true_of(thing: Thing, clues: [Trait]) -> Bool {
  every clue in clues { is_true(thing, clue) }
}

pub fn fits(thing: Thing, clues: [Trait]) -> Bool {
  claim result == all_true_of(thing, clues)

  clues.all(clue => is_true(thing, clue))
}

pub fn things_that_fit(clues: [Trait]) -> List<Thing> {
  Thing.all.filter(thing => fits(thing, clues))
}

pub fn traits_of(thing: Thing) -> List<Trait> { Trait.all.filter(clue => is_true(thing, clue)) }
