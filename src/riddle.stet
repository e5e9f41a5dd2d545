// A riddle that's known to be fair. Only this module can make one, for a person or the computer.
import ./catalog { all_true_of, fits, is_true }
import ./things { Thing }
import ./traits { Trait }

pub const min_clues = 3
pub const max_clues = 5

pub spec fn has_no_repeats(clues: [Trait]) -> Bool {
  every clue in clues { clues.count(other => other == clue) == 1 }
}

pub spec fn is_fair(answer: Thing, clues: [Trait]) -> Bool {
  min_clues <= clues.size <= max_clues
    and has_no_repeats(clues)
    and all_true_of(answer, clues)
    and every other: Thing { other == answer or not all_true_of(other, clues) }
}

pub type Riddle { pub readonly answer: Thing, pub readonly clues: List<Trait> }
  claim is_fair(@answer, @clues)

// A riddle that's read from a file goes through the same check as any other.
pub Riddle is StandIn {
  fn stand_in(self) -> (Thing, List<Trait>) { (@answer, @clues) }

  fn from_stand_in(take saved: (Thing, List<Trait>)) -> Riddle? {
    Riddle(saved.0, saved.1) catch _ { return none }
  }
}

pub type Refusal = untrue(Trait) | repeated(Trait) | too_few | too_many | also_fits(Thing)

pub fn Riddle.new(answer: Thing, clues: [Trait]) -> Riddle {
  // Every fair riddle is accepted as it was given.
  claim succeeds == is_fair(answer, clues)
  claim if succeeds { result.answer == answer and result.clues == clues }

  // The reason for a refusal is a true one.
  claim if fails Refusal.untrue(clue) { clues.has(clue) and not is_true(answer, clue) }
  claim if fails Refusal.repeated(clue) { clues.count(other => other == clue) > 1 }
  claim if fails Refusal.too_few { clues.size < min_clues }
  claim if fails Refusal.too_many { clues.size > max_clues }
  claim if fails Refusal.also_fits(rival) {
    rival != answer and all_true_of(rival, clues) and all_true_of(answer, clues)
  }

  if clues.size > max_clues { fail Refusal.too_many }

  for clue in clues {
    if not is_true(answer, clue) { fail Refusal.untrue(clue) }
    if clues.count(other => other == clue) > 1 { fail Refusal.repeated(clue) }
  }

  if clues.size < min_clues { fail Refusal.too_few }

  for rival in Thing.all {
    if rival != answer and fits(rival, clues) { fail Refusal.also_fits(rival) }
  }

  Riddle { answer, clues }
}

// The clues before the last, which is where a setter's tricks are.
pub fn Riddle.lures(self) -> [Trait] { @clues[..@clues.size - 1] }
