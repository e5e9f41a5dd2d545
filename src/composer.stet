// How the computer composes a riddle: true clues, in an order that points at the wrong thing.
import random { Rng }
import ./catalog { sense, things_that_fit, traits_of }
import ./familiar { nothing_familiar }
import ./riddle { Riddle, max_clues, min_clues }
import ./taste { Taste }
import ./things { Thing }
import ./traits { Trait }

const tries_per_decoy = 4

pub data Trap { riddle: Riddle, decoy: Thing }

// The decoy seems likelier than the answer, and nothing seems likelier than the decoy. Old riddles
// play no part in that.
spec fn leads(reader: Taste, clues: [Trait], decoy: Thing, answer: Thing) -> Bool {
  appeal = reader.appeal(decoy, clues, nothing_familiar)
  appeal > reader.appeal(answer, clues, nothing_familiar)
    and every other: Thing { reader.appeal(other, clues, nothing_familiar) <= appeal }
}

// The decoy leads for this reader after every clue but the last.
pub spec fn Trap.misleads(self, reader: Taste) -> Bool {
  opaque

  every count in 1..@riddle.clues.size {
    leads(reader, @riddle.clues[..count], @decoy, @riddle.answer)
  }
}

fn tempts(reader: Taste, clues: [Trait], decoy: Thing, answer: Thing) -> Bool {
  claim result == leads(reader, clues, decoy, answer)

  appeal = reader.likelihood(decoy, clues)
  appeal > reader.likelihood(answer, clues)
    and Thing.all.all(other => reader.likelihood(other, clues) <= appeal)
}

// Composes a riddle about the first of these answers that can be disguised for this reader.
pub fn compose(answers: [Thing], reader: Taste, edit rng: Rng) -> Trap? {
  claim if result is some(trap) { trap.misleads(reader) }

  for answer in answers {
    var traps = List<Trap>()
    for decoy in Thing.all {
      invariant every trap in traps { trap.misleads(reader) }

      for _ in 0..tries_per_decoy {
        invariant every trap in traps { trap.misleads(reader) }

        if try_decoy(answer, decoy, reader, edit rng) is some(trap) { traps.push(trap) }
      }
    }

    rng.shuffle(edit traps)
    if traps.max_by(trap => trap.quality()) is some(best) { return best }
  }

  none
}

// Strings together some lures that favor the decoy, and looks for a last clue that makes it fair.
fn try_decoy(answer: Thing, decoy: Thing, reader: Taste, edit rng: Rng) -> Trap? {
  claim if result is some(trap) { trap.misleads(reader) }

  var traits = traits_of(answer), lures = List<Trait>()
  rng.shuffle(edit traits)
  wanted = rng.between(min_clues, max_clues) - 1
  for clue in traits {
    invariant every count in 1..=lures.size { leads(reader, lures[..count], decoy, answer) }

    if lures.size < wanted and tempts(reader, copy lures + [clue], decoy, answer) {
      lures.push(clue)
    }
  }

  for last in traits {
    riddle = Riddle(answer, copy lures + [last]) catch _ { continue }
    return Trap { riddle, decoy }
  }

  none
}

// A reader who sees through the decoy should still have a choice to make, so a good riddle keeps a
// few suspects until its last clue. After that, it's better for each clue with a double meaning.
fn Trap.quality(self) -> (Int, Int, Int) {
  lures = @riddle.lures()
  suspects = things_that_fit(lures).size
  puns = lures.count(clue => sense(@riddle.answer, clue) != sense(@decoy, clue))
  (min(suspects, 4), min(puns, 3), min(lures.size, 3))
}
