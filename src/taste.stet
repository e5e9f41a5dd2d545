// A player's taste for tricks, and how likely it makes each answer seem.
import bytes { Bytes }
import ./catalog { Sense, all_true_of, sense }
import ./familiar { Familiar, nothing_familiar }
import ./things { Thing }
import ./traits { Trait }

// This is about two riddles' worth of clues, so a player can change their reputation.
const memory = 6

// The senses in which a player has lately used or read clues, oldest first.
pub type Taste { pub readonly recent: List<Sense> = [] } where recent.size <= memory

pub Taste is Bytes

// A thing that fits some clues. Its weight is in proportion to its chance of being the answer.
pub data Suspect { thing: Thing, weight: Int }

pub fn Taste.new() -> Taste { Taste {} }

// What's remembered once these clues have been heard. The six is README.md's, and checks `memory`.
pub spec fn Taste.after(self, thing: Thing, clues: [Trait]) -> [Sense] {
  heard = @recent + clues.filter_map(clue => sense(thing, clue))
  heard[max(heard.size - 6, 0)..]
}

// Remembers the senses in which these clues are true of the thing. A false clue teaches nothing.
pub fn Taste.learn(edit self, thing: Thing, clues: [Trait]) {
  claim @recent == (old self).after(thing, clues)

  seen = @recent + clues.filter_map(clue => sense(thing, clue))
  @recent = copy seen.last_items(memory)
}

// A stranger is expected to stretch two clues in seven. One weight is always odd and the other
// even, so a taste always leans one way, and a decoy can always be made to look better.
fn Taste.weight(self, of: Sense) -> Int {
  claim result >= 1

  prior = match of {
    :obvious => 5
    :stretched => 2
  }

  prior + 4 * @recent.count(seen => seen == of)
}

pub fn Taste.likes_tricks(self) -> Bool { @weight(:stretched) > @weight(:obvious) }

// A clue that's familiar for a thing counts for more than one in either sense.
fn Taste.familiar_weight(self) -> Int { 2 * max(@weight(:obvious), @weight(:stretched)) }

// What `likelihood` works out: the product of the clues' weights. One that isn't familiar has the
// weight of the sense in which it's true.
pub spec fn Taste.appeal(self, thing: Thing, clues: [Trait], familiar: Familiar) -> Int {
  clue = clues.last() else return 1
  reading = sense(thing, clue) else return 0
  weight = if familiar.has(thing, clue) { @familiar_weight() } else { @weight(reading) }
  @appeal(thing, clues[..clues.size - 1], familiar) * weight
}

// A thing for which every clue is familiar outweighs any for which one isn't, whatever the taste.
pub proof fn familiar_outweighs(
  taste: Taste,
  familiar: Familiar,
  clues: [Trait],
  known: Thing,
  other: Thing,
) {
  require familiar.has_all(known, clues)

  spec best = taste.appeal(known, clues, familiar)
  spec rival = taste.appeal(other, clues, familiar)
  claim best > 0 and 0 <= rival <= best
  claim familiar.has_all(other, clues) or rival < best

  if not clues.is_empty() {
    familiar_outweighs(taste, familiar, clues[..clues.size - 1], known, other)
  }
}

// Says how well the thing suits the clues, for someone with this taste. Only the computer's guesses
// go by what's familiar.
pub fn Taste.likelihood(
  self,
  thing: Thing,
  clues: [Trait],
  familiar: Familiar = nothing_familiar,
) -> Int {
  claim result >= 0
  claim result == @appeal(thing, clues, familiar)
  claim (result > 0) == all_true_of(thing, clues)

  var product = 1
  for clue in clues {
    reading = sense(thing, clue) else return 0
    product *= if familiar.has(thing, clue) { @familiar_weight() } else { @weight(reading) }
  }

  product
}

// Lists the things that fit the clues, likeliest first.
pub fn Taste.suspects(
  self,
  clues: [Trait],
  familiar: Familiar = nothing_familiar,
) -> List<Suspect> {
  claim every suspect in result { all_true_of(suspect.thing, clues) and suspect.weight > 0 }
  claim every suspect in result { suspect.weight == @appeal(suspect.thing, clues, familiar) }
  claim every other: Thing {
    @appeal(other, clues, familiar) <= (result.first()?.weight else 0)
  }

  claim result.sum(suspect => suspect.weight)
    == Thing.all.sum(thing => @appeal(thing, clues, familiar))

  everything =
    Thing.all.map(thing => Suspect { thing, weight: @likelihood(thing, clues, familiar) })
  prove every other: Thing {
    everything[Int(other)].weight == @appeal(other, clues, familiar)
  }

  ranked = everything.filter(suspect => suspect.weight > 0).sorted_by(suspect => -suspect.weight)
  prove every suspect in everything {
    if suspect.weight > 0 { ranked.has(suspect) }
  }

  prove every suspect in ranked { suspect.weight <= ranked[0].weight }
  proof ranking_keeps_total(self, clues, familiar, Thing.all, everything, ranked)
  ranked
}

proof fn ranking_keeps_total(
  taste: Taste,
  clues: [Trait],
  familiar: Familiar,
  things: [Thing],
  everything: [Suspect],
  ranked: [Suspect],
) {
  require everything.size == things.size
  require every at, thing in things {
    everything[at].weight == taste.appeal(thing, clues, familiar)
  }

  require every suspect in everything { suspect.weight >= 0 }
  require is_permutation(ranked, everything.filter(suspect => suspect.weight > 0))

  claim ranked.sum(suspect => suspect.weight)
    == things.sum(thing => taste.appeal(thing, clues, familiar))
}
