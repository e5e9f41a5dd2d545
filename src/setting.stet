// The turn in which the player sets a riddle, and the computer guesses.
import random { Rng }
import ./drafting
import ./duel { Duel, Guess }
import ./guesser { Hunch }
import ./narration
import ./riddle { Riddle }
import ./round { Round }
import ./session { Session }
import ./swapping { swap_clue }
import ./talk { ask, say }
import ./traits { Trait }

// This holds the whole riddle, so its claims carry `computer_does_not_peek` on to the guess that's
// settled.
pub fn play(edit session: Session) {
  spec found = (old session).rivalry

  // A hunch is given no news of the riddle but the round: its luck is drawn before there's a
  // riddle, and the duel is as the turn found it.
  claim before Rng.below(rng, _) { players_riddle never called and identical(rng, found.rng) }
  claim before Duel.computer_hunch(so_far, _, luck) {
    identical(so_far, found.duel) and last Rng.below returned luck
  }

  // The player chooses each clue, now or before they left, and the computer only gets another if
  // its hunch was to wait.
  claim before Round.reveal_at(round, at) {
    last ask_which_clue(round: round) returned at
      or (found.progress is :set(_, shown) and shown.get(round.shown.size) == round.hidden.get(at))
  }

  claim before Round.reveal_at(round, _) {
    Round.reveal_at never called
      or (last Duel.computer_hunch(round: round) returned hunch and hunch.stake is none)
  }

  // The hunch is what's spoken, and what's settled, once, on the riddle that the player set.
  claim before think_aloud(hunch, _) { last Duel.computer_hunch returned hunch }
  claim before Duel.finish(_, round, guess) {
    last Duel.computer_hunch(round: round) returned hunch
      and guess.thing == hunch.thing
      and hunch.stake == guess.stake
  }

  claim before Duel.finish(_, round, _) {
    if found.progress is :set(riddle, _) {
      round.riddle == riddle
    } else {
      last drafting.ask_for_riddle returned riddle and round.riddle == riddle
    }
  }

  claim if succeeds { Duel.finish.calls.size == 1 }

  // Nothing else in the turn changes the score, or what the computer has learned.
  claim before Duel.finish(so_far, _, _) { identical(so_far, found.duel) }
  claim if succeeds {
    every Duel.finish(settled, _, _) returned _ { identical(session.rivalry.duel, settled) }
  }

  // A clue's hunch is shown only once its move is saved, and so is the solution.
  claim before show_clue(round, _) {
    Session.finish returned _
      or (found.progress is :set(_, shown) and round.shown.size <= shown.size)
      or (last Session.advance(_, progress) returned _
        and progress == :set(round.riddle, round.shown))
  }

  claim before narration.solution { Session.finish returned _ }

  var rng = copy session.rivalry.rng
  luck = rng.below(1_000_000)  // It's drawn once, so that the computer doesn't waver over a tie.
  var round = Round(players_riddle(edit session))
  (hunch, guess) = reveal_until_guess(edit session, edit round, luck)
  liked_tricks = session.rivalry.duel.as_setter.likes_tricks()
  outcome = session.finish(round, guess, rng)

  show_clue(round, hunch)
  say("\n{narration.solution(round, guess)}")
  say(narration.payment(:computer, outcome))
  if session.rivalry.duel.as_setter.likes_tricks() != liked_tricks {
    say(
      if liked_tricks {
        "You've been speaking plainly. I'll start to take you at your word."
      } else {
        "So you like to stretch a word. I'll remember that."
      }
    )
  }
}

// Asks for a riddle, unless the player set one before they left.
fn players_riddle(edit session: Session) -> Riddle {
  if session.rivalry.progress is :set(riddle, _) {
    say("Your thing is the {riddle.answer.title}.")
    return riddle
  }

  riddle = drafting.ask_for_riddle(session)
  session.advance(:set(riddle, []))
  say("That's a fair riddle.")
  riddle
}

// The clue that draws the guess isn't shown here, since its move isn't saved until it's settled.
fn reveal_until_guess(edit session: Session, edit round: Round, luck: Size) -> (Hunch, Guess) {
  earlier: List<Trait> = if session.rivalry.progress is :set(_, shown) { shown } else { [] }
  loop {
    // The search for `play`'s proof is long without this, and a harmless edit can lose it.
    invariant Round.reveal_at never called
      or (last Duel.computer_hunch(round: round) returned latest and latest.stake is none)

    at = if earlier.get(round.shown.size) is some(clue) {
      round.hidden.find(clue) else panic("a journal's moves are checked as it's read")
    } else {
      ask_which_clue(edit session, edit round)
    }

    _ = round.reveal_at(at)
    hunch = session.rivalry.duel.computer_hunch(round, luck)
    if hunch.stake is some(stake) { return (hunch, Guess { thing: hunch.thing, stake }) }

    if round.shown.size > earlier.size { session.advance(:set(round.riddle, round.shown)) }
    show_clue(round, hunch)
  }
}

fn show_clue(round: Round, hunch: Hunch) {
  say("\n{narration.latest_clue(round)}")
  say(think_aloud(hunch, round.hidden.size))
}

// Returns the position of the hidden clue that the player reveals next. They may swap one first.
fn ask_which_clue(edit session: Session, edit round: Round) -> Size {
  require not round.hidden.is_empty()

  loop {
    reply = ask(question(round.hidden), session)
    if reply == "" { return 0 }
    if Trait.named(reply) is some(clue) and round.hidden.find(clue) is some(at) { return at }

    if reply.cut(' ') is ("swap", words) {
      say(swap_clue(edit session, edit round, words else ""))
    } else {
      say("That isn't one of your hidden clues.")
    }
  }
}

fn question(hidden: [Trait]) -> Text {
  if hidden.size == 1 { return "Enter reveals your last clue." }
  "Reveal which: {hidden.map(clue => clue.name).join(", ")}? Enter takes the first."
}

fn think_aloud(hunch: Hunch, hidden_count: Size) -> Text {
  name = hunch.thing.title
  match hunch.stake {
    none => "The {name}, perhaps? I'm only {hunch.percent}% sure, so I'll wait."
    some(_) if hidden_count == 0 => "Now it can only be the {name}."
    some(stake) => "I'm {hunch.percent}% sure that it's the {name}, and I stake {stake} on it!"
  }
}
