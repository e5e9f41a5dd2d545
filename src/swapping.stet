// How the player swaps a hidden clue of their riddle, and why they can't.
import ./riddle { Refusal }
import ./round { Round, SwapRefusal, replaced }
import ./session { Session }
import ./traits { Trait }
import ./wording

// Makes the swap that the words after "swap" ask for, if it's allowed. Returns what to say.
pub fn swap_clue(edit session: Session, edit round: Round, words: Str) -> Text {
  // The thing, the revealed clues, the number hidden and the duel, with its score, all stay.
  claim round.riddle.answer == old round.riddle.answer and round.shown == old round.shown
  claim round.hidden.size == old round.hidden.size
  claim identical(session.rivalry.duel, (old session).rivalry.duel)

  // Unless it's made and saved, a swap changes nothing, and so it isn't used up.
  claim if succeeds and not (Session.swap returned _) {
    identical(session.rivalry, (old session).rivalry) and identical(round, old round)
  }

  // One that's made is the riddle's only one.
  claim if (old session).rivalry.progress.has_swapped() { Session.swap never called }
  claim if Session.swap returned _ { session.rivalry.progress.has_swapped() }
  claim every Session.swap(_, swapped, _, _) returned _ { round.riddle == swapped.riddle }

  [first, second] = words.words().list()
    else return "Name a hidden clue and then its replacement, as in \"swap bulb purr\"."

  if session.rivalry.progress.has_swapped() {
    return "You've already swapped a clue in this riddle."
  }

  answer = round.riddle.answer
  (outgoing, incoming) = (Trait.parse(first), Trait.parse(second)) catch unknown {
    return wording.not_a_trait(answer, unknown)
  }

  session.swap(edit round, outgoing, incoming) catch e {
    return match e {
      SwapRefusal(:not_hidden(clue)) => "Refused: \"{clue.name}\" isn't one of your hidden clues."
      SwapRefusal(:already_there(clue)) => "Refused: \"{clue.name}\" is in the riddle already."
      Refusal(unfair) => {
        wording.why_unfair(answer, replaced(round.riddle.clues, outgoing, incoming), unfair)
      }
      else => fail e
    }
  }

  "Swapped {outgoing.name} for {incoming.name}."
}
