// The turn in which the player sets a riddle, and the computer guesses.
import random { Rng }
import ./drafting
import ./duel { Duel, Guess }
import ./guesser { Hunch }
import ./narration
import ./riddle { Riddle }
import ./rivalry { Progress, Rivalry }
import ./round { Round }
import ./session { Session }
import ./swapping { swap_clue }
import ./talk { ask, say }
import ./traits { Trait }

// The computer's latest hunch was to wait, and was about all that it may know of this round.
spec fn has_waited(round: Round) -> Bool {
  last Duel.computer_hunch(round: heard) returned hunch
    and heard.shown == round.shown
    and heard.hidden.size == round.hidden.size
    and hunch.stake is none
}

spec fn is_as_swapped(riddle: Riddle, original: Riddle) -> Bool {
  if Session.swap returned _ {
    every Session.swap(_, swapped, _, _) returned _ { riddle == swapped.riddle }
  } else {
    riddle == original
  }
}

// This is the riddle that the player set, now or before they left, as any swap has left it.
spec fn is_players(riddle: Riddle, earlier: Progress) -> Bool {
  if earlier is :set(saved, _, _) {
    is_as_swapped(riddle, saved)
  } else {
    last drafting.ask_for_riddle returned drafted and is_as_swapped(riddle, drafted)
  }
}

// This holds the whole riddle, so its claims carry `computer_does_not_peek` on to the guess that's
// settled.
pub fn play(edit session: Session) {
  spec found = (old session).rivalry

  // A hunch is given no news of the riddle but the round: its luck is drawn before there's a
  // riddle, and the duel is as the turn found it.
  claim before Rng.below(rng, _) { players_riddle never called and identical(rng, found.rng) }
  claim before Duel.computer_hunch(so_far, _, luck) {
    identical(so_far, found.duel) and last Rng.below returned luck
  }

  // The player chooses each clue, now or before they left, and the computer only gets another if
  // its hunch was to wait.
  claim before Round.reveal_at(round, at) {
    (last ask_which_clue(round.hidden) returned :show(chosen) and chosen == at)
      or (found.progress is :set(_, shown, _)
        and shown.get(round.shown.size) == round.hidden.get(at))
  }

  claim before Round.reveal_at(round, _) { Round.reveal_at never called or has_waited(round) }

  // The hunch is what's spoken, and what's settled, once, on the riddle that the player set.
  claim before think_aloud(hunch, _) { last Duel.computer_hunch returned hunch }
  claim before Duel.finish(_, round, guess) {
    last Duel.computer_hunch(round: round) returned hunch
      and guess.thing == hunch.thing
      and hunch.stake == guess.stake
  }

  claim before Duel.finish(_, round, _) { is_players(round.riddle, found.progress) }

  claim if succeeds { Duel.finish.calls.size == 1 }

  // A swap is made in that riddle, and only if it has had none, in this run or an earlier one.
  claim before Session.swap(_, round, _, _) {
    is_players(round.riddle, found.progress)
      and not found.progress.has_swapped()
      and not (Session.swap returned _)
  }

  // Nothing else in the turn changes the score, or what the computer has learned.
  claim before Duel.finish(so_far, _, _) { identical(so_far, found.duel) }
  claim if succeeds {
    every Duel.finish(settled, _, _) returned _ { identical(session.rivalry.duel, settled) }
  }

  // A clue's hunch is shown only once its move is saved, and so is the solution.
  claim before show_clue(round, _) {
    Session.finish returned _
      or (found.progress is :set(_, shown, _) and round.shown.size <= shown.size)
      or (last Session.advance(_, progress) returned _
        and progress is :set(riddle, revealed, _)
        and riddle == round.riddle
        and revealed == round.shown)
  }

  claim before narration.solution { Session.finish returned _ }

  var rng = copy session.rivalry.rng
  luck = rng.below(1_000_000)  // It's drawn once, so that the computer doesn't waver over a tie.
  var round = Round(players_riddle(edit session))
  replay_reveals(session.rivalry, edit round, luck)
  (hunch, guess) = play_until_computer_guesses(edit session, edit round, luck)
  liked_tricks = session.rivalry.duel.as_setter.likes_tricks()
  outcome = session.finish(round, guess, rng)

  show_clue(round, hunch)
  say("\n{narration.solution(round, guess)}")
  say(narration.payment(:computer, outcome))
  if session.rivalry.duel.as_setter.likes_tricks() != liked_tricks {
    say(
      if liked_tricks {
        "You've been speaking plainly. I'll start to take you at your word."
      } else {
        "So you like to stretch a word. I'll remember that."
      }
    )
  }
}

// Asks for a riddle, unless the player set one before they left.
fn players_riddle(edit session: Session) -> Riddle {
  if session.rivalry.progress is :set(riddle, _, _) {
    say("Your thing is the {riddle.answer.title}.")
    return riddle
  }

  riddle = drafting.ask_for_riddle(session)
  session.advance(:set(riddle, [], has_swapped: false))
  say("That's a fair riddle.")
  riddle
}

// Shows again the clues that the player revealed in earlier runs, with the same hunches. It asks
// and saves nothing. `Rivalry.is_playable` has checked that the computer waits after each of them.
fn replay_reveals(rivalry: Rivalry, edit round: Round, luck: Size) {
  :set(_, shown, _) = rivalry.progress else return
  for clue in shown {
    _ = round.reveal_at(round.hidden.find(clue) else panic("a saved clue was hidden until then"))
    hunch = rivalry.duel.computer_hunch(round, luck)
    if hunch.stake is not none { panic("a saved clue drew no guess") }

    show_clue(round, hunch)
  }
}

// Asks for each clue from here on, and saves it before it's shown. The one that draws the guess
// isn't shown here, since its move isn't saved until it's settled.
fn play_until_computer_guesses(
  edit session: Session,
  edit round: Round,
  luck: Size,
) -> (Hunch, Guess) {
  loop {
    // The search for `play`'s proof is long without this, and a harmless edit can lose it.
    invariant has_waited(round)
      or (Round.reveal_at never called
        and Duel.computer_hunch never called
        and round.shown == old round.shown
        and round.hidden.size == old round.hidden.size)
    invariant is_as_swapped(round.riddle, old round.riddle)
    invariant session.rivalry.progress.has_swapped()
      == ((old session).rivalry.progress.has_swapped() or Session.swap returned _)

    match ask_which_clue(round.hidden, session) {
      :swap(words) => say(swap_clue(edit session, edit round, words))
      :show(at) => {
        _ = round.reveal_at(at)
        hunch = session.rivalry.duel.computer_hunch(round, luck)
        if hunch.stake is some(stake) { return (hunch, Guess { thing: hunch.thing, stake }) }

        session.advance(:set(round.riddle, round.shown, session.rivalry.progress.has_swapped()))
        show_clue(round, hunch)
      }
    }
  }
}

fn show_clue(round: Round, hunch: Hunch) {
  say("\n{narration.latest_clue(round)}")
  say(think_aloud(hunch, round.hidden.size))
}

// The position of the hidden clue that the player reveals next, or what they typed after "swap".
type Choice = show(at: Size) | swap(words: Text)

fn ask_which_clue(hidden: [Trait], session: Session) -> Choice {
  require not hidden.is_empty()

  choices = hidden.map(clue => clue.name).join(", ")
  question = if hidden.size == 1 {
    "Enter reveals your last clue."
  } else {
    "Reveal which: {choices}? Enter takes the first."
  }

  loop {
    reply = ask(question, session)
    if reply == "" { return :show(0) }
    if Trait.named(reply) is some(clue) and hidden.find(clue) is some(at) { return :show(at) }
    if reply.cut(' ') is ("swap", words) { return :swap(words else "") }
    say("That isn't one of your hidden clues.")
  }
}

fn think_aloud(hunch: Hunch, hidden_count: Size) -> Text {
  name = hunch.thing.title
  match hunch.stake {
    none => "The {name}, perhaps? I'm only {hunch.percent}% sure, so I'll wait."
    some(_) if hidden_count == 0 => "Now it can only be the {name}."
    some(stake) => "I'm {hunch.percent}% sure that it's the {name}, and I stake {stake} on it!"
  }
}
