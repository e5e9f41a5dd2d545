// Fair but Misleading Riddles: a duel with the computer, in which every clue has to be true.
import cli
import io
import random
import ./duel { Duel, RoundCount }
import ./familiar { Familiar }
import ./journal { Journal, Unusable }
import ./lookup
import ./narration
import ./rivalry { Rivalry }
import ./round { Round }
import ./session { Session }
import ./setting
import ./solving
import ./stakes { Score }
import ./talk { OutputLost, Quit, Resign, say }
import ./taste { Taste }

// Points move, and the computer learns, only as a round is finished. A rematch recalls riddles that
// were finished earlier.
claim never uses Score.settle except [Duel.finish]
claim never uses Taste.learn except [Duel.finish]
claim never uses Familiar.remember except [Duel.finish, Duel.rematch]

// There's one route to finishing a round, and each line here is a link in it. It passes through the
// session, which saves every move, and starts in one of the turns, whose claims say with what
// guess.
claim never uses Duel.finish except [Rivalry.finish]
claim never uses Rivalry.finish except [Session.finish]
claim never uses Session.finish except [setting.play, solving.play]

// There's one route to a swap in the same way, and it starts in the player's turn as the setter.
claim never uses Round.swap except [Rivalry.swap]
claim never uses Rivalry.swap except [Session.swap]
claim never uses Session.swap except [setting.play]

// The other moves go through the session too, and only the journal touches a file.
claim never uses Rivalry.advance except [Session.advance]
claim never uses Rivalry.resign except [Session.resign]
claim never uses files except [journal.open, Journal.save]

// Every reply comes through one function, whose claims say which of them may be acted on.
claim never uses Stdin except [talk.ask]

const default_rounds = 4

// A riddle duel in which every clue is true.
data Options {
  rounds: RoundCount?,  // how many riddles each side sets (4 by default)
  seed: Int?,           // get the same riddles again, for the same replies
  journal: cli.File?,   // keep the rivalry in this file, and resume an unfinished duel
}

Options is cli.Cli

fn play(edit session: Session) {
  while not session.rivalry.is_between_duels() {
    duel = session.rivalry.duel
    heading = "Round {duel.round_number} of {duel.rounds}"
    match duel.setter {
      :computer => {
        say("\n== {heading}: my riddle ==")
        solving.play(edit session)
      }
      :you => {
        say("\n== {heading}: your riddle ==")
        setting.play(edit session)
      }
    }

    say(narration.standing(session.rivalry.duel.score))
  }

  say("\n{narration.verdict(session.rivalry.duel.score)}")
}

fn run(options: Options) {
  // Without `--journal`, no file is opened, so there's no Journal to save in.
  claim if options.journal is none { journal.open never called }

  rounds = options.rounds else default_rounds
  rng = random.new(options.seed else Random.below(Int.max_value()))
  var session = if options.journal is some(file) {
    Session.open(file.path(), rounds, rng)
  } else {
    Session(Duel(rounds), rng)
  }

  say("FAIR BUT MISLEADING RIDDLES\n\n{lookup.rules(session.has_journal())}")
  if session.has_journal() { say("\n{narration.record(session.rivalry.winners)}") }
  if session.is_resumed {
    say("We carry on. {narration.standing(session.rivalry.duel.score)}")
    if options.rounds is not none or options.seed is not none {
      say("--rounds and --seed only apply to a new duel.")
    }
  }

  play(edit session) catch e {
    match e {
      Quit(_) => say("Goodbye.")
      Resign(_) => {
        session.resign()
        say("You resign, so I win the duel.")
      }
      else => fail e
    }
  }

  talk.flush()
}

fn main() -> u8 {
  options = cli.read<Options>("riddles") catch e { return cli.report(e) }
  run(options) catch e {
    return match e {
      OutputLost(_) => io.report(2, "riddles: can't write its output")
      io.Error(reason) => io.report(2, "riddles: {reason}")
      Unusable(it) => io.report(2, "riddles: {it.file}: {it.problem.message}")
    }
  }

  0
}
