// The turn in which the player sets a riddle, and the computer guesses.
import random { Rng }
import ./drafting
import ./duel { Duel, Guess }
import ./guesser { Hunch }
import ./narration
import ./round { Round }
import ./talk { ask, say }
import ./traits { Trait }

pub fn play(edit duel: Duel, edit rng: Rng) {
  var round = Round(drafting.ask_for_riddle())
  say("That's a fair riddle.")
  guess = reveal_until_guess(duel, edit round, edit rng)
  liked_tricks = duel.as_setter.likes_tricks()
  outcome = duel.finish(round, guess)

  say("\n{narration.solution(round, guess)}")
  say(narration.payment(:computer, outcome))
  if duel.as_setter.likes_tricks() != liked_tricks {
    say(
      if liked_tricks {
        "You've been speaking plainly. I'll start to take you at your word."
      } else {
        "So you like to stretch a word. I'll remember that."
      }
    )
  }
}

fn reveal_until_guess(duel: Duel, edit round: Round, edit rng: Rng) -> Guess {
  luck = rng.below(1_000_000)  // It's drawn once, so that the computer doesn't waver over a tie.
  loop {
    _ = round.reveal_at(ask_which_clue(round.hidden))
    say("\n{narration.latest_clue(round)}")
    hunch = duel.computer_hunch(round, luck)
    say(think_aloud(hunch, round.hidden.size))
    if hunch.stake is some(stake) { return Guess { thing: hunch.thing, stake } }
  }
}

// Returns the position of the hidden clue that the player reveals next.
fn ask_which_clue(hidden: [Trait]) -> Size {
  require not hidden.is_empty()

  choices = hidden.map(clue => clue.name).join(", ")
  loop {
    reply = ask(
      if hidden.size == 1 {
        "Enter reveals your last clue."
      } else {
        "Reveal which: {choices}? Enter takes the first."
      }
    )
    if reply == "" { return 0 }
    if Trait.named(reply) is some(clue) and hidden.find(clue) is some(at) { return at }
    say("That isn't one of your hidden clues.")
  }
}

fn think_aloud(hunch: Hunch, hidden_count: Size) -> Text {
  name = hunch.thing.title
  match hunch.stake {
    none => "The {name}, perhaps? I'm only {hunch.percent}% sure, so I'll wait."
    some(_) if hidden_count == 0 => "Now it can only be the {name}."
    some(stake) => "I'm {hunch.percent}% sure that it's the {name}, and I stake {stake} on it!"
  }
}
