// Fair but Misleading Riddles: a duel with the computer, in which every clue has to be true.
import cli
import io
import ./lookup
import ./talk { Quit, ask, say }

// A riddle duel in which every clue is true.
data Options {}

Options is cli.Cli

fn browse() {
  loop { _ = ask("Look something up, or quit.") }
}

fn main() -> u8 {
  _ = cli.read<Options>("riddles") catch e { return cli.report(e) }
  say("FAIR BUT MISLEADING RIDDLES\n\n{lookup.rules()}")
  browse() catch e {
    match e {
      Quit(_) => say("Goodbye.")
      io.Error(reason) => return io.report(2, "riddles: {reason}")
    }
  }

  0
}
