// The turn in which the player sets a riddle, and the computer guesses.
import random { Rng }
import ./drafting
import ./duel { Duel, Guess }
import ./guesser { Hunch }
import ./narration
import ./round { Round }
import ./talk { ask, say }
import ./traits { Trait }

// This holds the whole riddle, so its claims carry `computer_does_not_peek` on to the guess that's
// settled.
pub fn play(edit duel: Duel, edit rng: Rng) {
  // A hunch is given no news of the riddle but the round: its luck is drawn before there's a
  // riddle, and the duel is as the turn found it.
  claim before Rng.below { drafting.ask_for_riddle never called }
  claim before Duel.computer_hunch(so_far, _, luck) {
    identical(so_far, old duel) and last Rng.below returned luck
  }

  // The player chooses each clue, and the computer only gets another if its hunch was to wait.
  claim before Round.reveal_at(round, at) { last ask_which_clue(round.hidden) returned at }
  claim before Round.reveal_at(round, _) {
    Round.reveal_at never called
      or (last Duel.computer_hunch(round: round) returned hunch and hunch.stake is none)
  }

  // The hunch is what's spoken, and what's settled, once, on the riddle that the player set.
  claim before think_aloud(hunch, _) { last Duel.computer_hunch returned hunch }
  claim before Duel.finish(_, round, guess) {
    last Duel.computer_hunch(round: round) returned hunch
      and guess.thing == hunch.thing
      and hunch.stake == guess.stake
  }

  claim before Duel.finish(_, round, _) {
    last drafting.ask_for_riddle returned riddle and round.riddle == riddle
  }

  claim if succeeds { Duel.finish.calls.size == 1 }

  // Nothing else in the turn changes the score, or what the computer has learned.
  claim before Duel.finish(so_far, _, _) { identical(so_far, old duel) }
  claim if succeeds {
    every Duel.finish(settled, _, _) returned _ { identical(duel, settled) }
  }

  luck = rng.below(1_000_000)  // It's drawn once, so that the computer doesn't waver over a tie.
  var round = Round(drafting.ask_for_riddle())
  say("That's a fair riddle.")
  guess = reveal_until_guess(duel, edit round, luck)
  liked_tricks = duel.as_setter.likes_tricks()
  outcome = duel.finish(round, guess)

  say("\n{narration.solution(round, guess)}")
  say(narration.payment(:computer, outcome))
  if duel.as_setter.likes_tricks() != liked_tricks {
    say(
      if liked_tricks {
        "You've been speaking plainly. I'll start to take you at your word."
      } else {
        "So you like to stretch a word. I'll remember that."
      }
    )
  }
}

fn reveal_until_guess(duel: Duel, edit round: Round, luck: Size) -> Guess {
  loop {
    _ = round.reveal_at(ask_which_clue(round.hidden))
    say("\n{narration.latest_clue(round)}")
    hunch = duel.computer_hunch(round, luck)
    say(think_aloud(hunch, round.hidden.size))
    if hunch.stake is some(stake) { return Guess { thing: hunch.thing, stake } }
  }
}

// Returns the position of the hidden clue that the player reveals next.
fn ask_which_clue(hidden: [Trait]) -> Size {
  require not hidden.is_empty()

  choices = hidden.map(clue => clue.name).join(", ")
  loop {
    reply = ask(
      if hidden.size == 1 {
        "Enter reveals your last clue."
      } else {
        "Reveal which: {choices}? Enter takes the first."
      }
    )
    if reply == "" { return 0 }
    if Trait.named(reply) is some(clue) and hidden.find(clue) is some(at) { return at }
    say("That isn't one of your hidden clues.")
  }
}

fn think_aloud(hunch: Hunch, hidden_count: Size) -> Text {
  name = hunch.thing.title
  match hunch.stake {
    none => "The {name}, perhaps? I'm only {hunch.percent}% sure, so I'll wait."
    some(_) if hidden_count == 0 => "Now it can only be the {name}."
    some(stake) => "I'm {hunch.percent}% sure that it's the {name}, and I stake {stake} on it!"
  }
}
