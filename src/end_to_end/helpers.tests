// What the tests in this folder share. They run the real main on a simulated machine, and give it
// their replies as a list of lines, in which "" is Enter.
import server/scenarios { run_command }
import /src/main

// With these options, the computer's first riddle is the saw: spine, eat, handle.
pub const one_round = "--seed 1 --rounds 1"

// A stranger takes this riddle for the cat, at its second clue.
pub const fridge_trick: List<Text> = ["fridge", "run purr freeze metal"]

// The player gives up on the computer's riddle, and then plays that trick to its end.
pub const fridge_round: List<Text> = ["give up"] + fridge_trick + ["", ""]

// These answer every kind of question of `one_round`, from its first clue to its last.
pub const every_question: List<Text> = ["", "", "saw", "cat", "eat head purr", "head", "", ""]

pub fn enters(count: Size) -> List<Text> { List.filled(count, "") }

pub fn with_game(scene: fn()) { scenarios.run(main.main, autostart: false, scene) }

pub fn as_input(replies: [Text]) -> Text { replies.map(reply => "{reply}\n").join("") }

// Runs the game, which has to exit cleanly, and returns what's printed.
pub fn play(options: Str, replies: [Text]) -> Text {
  run = run_command(options.trim(), input: as_input(replies))
  expect run.exit_code == 0 and run.stderr == ""
  run.stdout
}

// Returns what follows the marker, which has to be there.
pub fn after(marker: Str, text: Str) -> Text {
  text.cut_text(marker).1 else panic("no '{marker}' in: {text}")
}

// Gives up on the computer's first riddle, and returns what's printed from the player's own on.
pub fn play_as_setter(options: Str, replies: [Text]) -> Text {
  after("your riddle ==\n", play(options, ["give up"] + replies))
}
