// Fair but Misleading Riddles: a duel with the computer, in which every clue has to be true.
import cli
import io
import random { Rng }
import ./duel { Duel, RoundCount }
import ./familiar { Familiar }
import ./lookup
import ./narration
import ./setting
import ./solving
import ./stakes { Score }
import ./talk { Quit, say }
import ./taste { Taste }

// Points move, and the computer learns, only as a round is finished. That happens only in the two
// turns, whose claims say with what guess.
claim never uses Score.settle except [Duel.finish]
claim never uses Taste.learn except [Duel.finish]
claim never uses Familiar.remember except [Duel.finish]
claim never uses Duel.finish except [setting.play, solving.play]

// A riddle duel in which every clue is true.
data Options {
  rounds: RoundCount = 4,  // how many riddles each side sets
  seed: Int?,              // get the same riddles again, for the same replies
}

Options is cli.Cli

fn play(edit duel: Duel, edit rng: Rng) {
  while not duel.is_over() {
    heading = "Round {duel.round_number} of {duel.rounds}"
    match duel.setter {
      :computer => {
        say("\n== {heading}: my riddle ==")
        solving.play(edit duel, edit rng)
      }
      :you => {
        say("\n== {heading}: your riddle ==")
        setting.play(edit duel, edit rng)
      }
    }

    say(narration.standing(duel.score))
  }

  say("\n{narration.verdict(duel.score)}")
}

fn main() -> u8 {
  options = cli.read<Options>("riddles") catch e { return cli.report(e) }
  var rng = random.new(options.seed else Random.below(Int.max_value()))
  var duel = Duel(options.rounds)
  say("FAIR BUT MISLEADING RIDDLES\n\n{lookup.rules()}")
  play(edit duel, edit rng) catch e {
    match e {
      Quit(_) => say("Goodbye.")
      io.Error(reason) => return io.report(2, "riddles: {reason}")
    }
  }

  0
}
