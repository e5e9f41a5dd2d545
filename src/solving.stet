// The turn in which the computer sets a riddle, and the player guesses.
import ./duel { Duel, Guess }
import ./narration
import ./rivalry { Progress }
import ./round { Round }
import ./session { Session }
import ./stakes { Points, Stake, odds }
import ./talk { ask, say }
import ./things { Thing }
import ./wording

type Mistake = unknown_thing | no_stake | stake_out_of_range

spec fn has_saved_waits(count: Int) -> Bool {
  last Session.advance(_, progress) returned _ and progress is :waited(times) and times == count
}

pub fn play(edit session: Session) {
  spec found = (old session).rivalry

  // The trap is composed for this player, from the duel as the turn found it.
  claim before Duel.computer_trap(so_far, rng) {
    identical(so_far, found.duel) and identical(rng, found.rng)
  }

  // A trap only misleads in the order in which it was composed, so that's how its clues are shown:
  // one at a time from the first, with none skipped.
  claim before narration.latest_clue(round) {
    last Duel.computer_trap returned trap
      and round.riddle == trap.riddle
      and round.shown + round.hidden == trap.riddle.clues
  }

  claim before narration.latest_clue(round) {
    round.shown.size == narration.latest_clue.calls.size + 1
  }

  // What's settled, once, is the player's own guess, against the clues that they had been shown.
  claim before Duel.finish(_, round, guess) {
    last narration.latest_clue(round) returned _
      and last parse_guess returned some(typed)
      and guess == typed
  }

  claim if succeeds { Duel.finish.calls.size == 1 }

  // Nothing else in the turn changes the score, or what the computer has learned.
  claim before Duel.finish(so_far, _, _) { identical(so_far, found.duel) }
  claim if succeeds {
    every Duel.finish(settled, _, _) returned _ { identical(session.rivalry.duel, settled) }
  }

  // A further clue is shown only once the wait for it is saved, in this run or an earlier one.
  claim before narration.latest_clue(round) {
    waits = round.shown.size - 1
    waits == 0 or (found.progress is :waited(times) and waits <= times) or has_saved_waits(waits)
  }

  // The solution is shown only once the guess is saved.
  claim before narration.solution { Session.finish returned _ }

  var rng = copy session.rivalry.rng
  trap = session.rivalry.duel.computer_trap(edit rng)
  var round = Round(trap.riddle)
  replay_waits(session.rivalry.progress, edit round)
  guess = play_until_player_guesses(edit session, edit round)
  outcome = session.finish(round, guess, rng)

  say("\n{narration.solution(round, guess)}")
  say(
    if guess.thing == trap.decoy {
      "You fell for my decoy!"
    } else {
      "My decoy was the {trap.decoy.title}."
    }
  )
  say(narration.payment(:you, outcome))
}

// The round has the same riddle as before, and any clues since were revealed from the front.
spec fn is_in_order(round: Round, before: Round) -> Bool {
  round.riddle == before.riddle and round.shown + round.hidden == before.shown + before.hidden
}

// Shows again the clues that the player waited past in earlier runs. It asks and saves nothing.
fn replay_waits(earlier: Progress, edit round: Round) {
  :waited(times) = earlier else return
  for _ in 0..times {
    invariant is_in_order(round, old round)

    show_next_clue(edit round)
  }
}

// Asks for a guess after each clue from here on, and saves each wait.
fn play_until_player_guesses(edit session: Session, edit round: Round) -> Guess {
  require not session.rivalry.progress.has_swapped()  // Only the player's own riddle has a swap.

  loop {
    // The search for `play`'s proof is long without this, and a harmless edit can lose it.
    invariant is_in_order(round, old round)
    invariant round.shown.size == (old round).shown.size or has_saved_waits(round.shown.size)

    show_next_clue(edit round)
    if ask_for_guess(round, session) is some(guess) { return guess }
    session.advance(:waited(round.shown.size))
  }
}

fn show_next_clue(edit round: Round) {
  _ = round.reveal_at(0)
  say("\n{narration.latest_clue(round)}")
}

// Gives the odds, with a warning if the computer can't pay the largest stake in full.
fn offer(hidden_count: Size, limit: Int, computers_points: Points) -> Text {
  pays = "Pays {odds(hidden_count)} to 1"
  if limit * odds(hidden_count) <= computers_points { return "{pays}." }
  "{pays}, but I have only {computers_points.with_noun("point", "points")}."
}

// Returns none if the player waits for another clue.
fn ask_for_guess(round: Round, session: Session) -> Guess? {
  duel = session.rivalry.duel
  hidden_count = round.hidden.size
  limit = duel.stake_limit(round)
  question = if hidden_count == 0 {
    "That's all. What am I? Name a thing, or \"give up\"."
  } else {
    offer(hidden_count, limit, duel.score.of(:computer))
      + " Name a thing and a stake (up to {limit}), or Enter to wait."
  }

  loop {
    reply = ask(question, session)
    return parse_guess(reply, hidden_count == 0, limit) catch mistake {
      say(match mistake {
        :unknown_thing => wording.not_a_thing
        :no_stake => "Put a stake after the name, as in \"comb 1\"."
        :stake_out_of_range if limit == 1 => "Only 1 point can be staked now."
        :stake_out_of_range => "The stake has to be a whole number from 1 to {limit}."
      })

      continue
    }
  }
}

fn parse_guess(reply: Str, is_last_clue: Bool, limit: Int) -> Guess? {
  require limit >= 1

  claim if succeeds and result is some(guess) { guess.stake <= limit }
  claim if succeeds and is_last_clue { result is not none }

  if not is_last_clue and (reply == "" or reply == "wait") { return none }
  if reply == "give up" { return Guess { thing: none, stake: 1 } }

  if Thing.named(reply) is some(thing) {
    if not is_last_clue { fail Mistake.no_stake }
    return Guess { thing, stake: 1 }
  }

  (words, some(digits)) = reply.cut_last(' ') else fail Mistake.unknown_thing
  thing = Thing.named(words) else fail Mistake.unknown_thing
  number = digits.to_int() else fail Mistake.stake_out_of_range
  stake = Stake.of(number) else fail Mistake.stake_out_of_range
  if stake > limit { fail Mistake.stake_out_of_range }
  Guess { thing, stake }
}
