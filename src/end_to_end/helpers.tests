// What the tests in this folder share. They run the real main on a simulated machine, and give it
// their replies as a list of lines, in which "" is Enter.
import server/scenarios { HostProcess, becomes_true, read_file_bytes, run_command, start_command }
import /src/main

// With these options, the computer's first riddle is the saw: spine, eat, handle.
pub const one_round = "--seed 1 --rounds 1"

// A stranger takes this riddle for the cat, at its second clue.
pub const fridge_trick: List<Text> = ["fridge", "run purr freeze metal"]

// In this one the bulb gives the answer away, unless it's swapped for "purr".
pub const fridge_with_bulb: List<Text> = ["fridge", "run bulb freeze metal"]

// The player gives up on the computer's riddle, and then plays `fridge_trick` to its end.
pub const fridge_round: List<Text> = ["give up"] + fridge_trick + ["", ""]

// These answer every kind of question of `one_round`, from its first clue to its last.
pub const every_question: List<Text> = ["", "", "saw", "cat", "eat head purr", "head", "", ""]

// These are lines of `journal_page`.
pub const no_duels = "Duels: you have won 0, lost 0 and drawn 0."
pub const given_up_saw = "My saw: spine eat handle (-1)"

// This is asked once the first clue of `fridge_trick` is revealed.
pub const after_run = "> Reveal which: purr, freeze, metal? Enter takes the first.\n"
pub const already_swapped = "You've already swapped a clue in this riddle."

pub fn enters(count: Size) -> List<Text> { List.filled(count, "") }

pub fn with_game(scene: fn()) { scenarios.run(main.main, autostart: false, scene) }

pub fn as_input(replies: [Text]) -> Text { replies.map(reply => "{reply}\n").join("") }

// Runs the game, which has to exit cleanly, and returns what's printed.
pub fn play(options: Str, replies: [Text]) -> Text {
  run = run_command(options.trim(), input: as_input(replies))
  expect run.exit_code == 0 and run.stderr == ""
  run.stdout
}

// Returns what follows the marker, which has to be there.
pub fn after(marker: Str, text: Str) -> Text {
  text.cut_text(marker).1 else panic("no '{marker}' in: {text}")
}

// What's printed for a question that's asked again after each of these responses.
pub fn asked_again(question: Str, responses: [Text]) -> Text {
  "> {question}\n" + responses.map(response => "{response}\n> {question}\n").join("")
}

// Gives up on the computer's first riddle, and returns what's printed from the player's own on.
pub fn play_as_setter(options: Str, replies: [Text]) -> Text {
  after("your riddle ==\n", play(options, ["give up"] + replies))
}

// Plays with the journal "j", and returns what's printed from the record on.
pub fn with_journal(options: Str, replies: [Text]) -> Text {
  after("to leave\n\n", play("--journal j {options}", replies))
}

pub fn win_first_duel() {
  text = with_journal(one_round, fridge_round)
  expect text.starts_with("{no_duels}\n\n== Round 1 of 1: my")
  expect text.ends_with("You win the duel, 53 to 47. Well misled!\n")
}

// Leaves a duel in the journal, with the first clue of `fridge_trick` revealed.
pub fn leave_after_run() {
  _ = with_journal("--seed 1", ["give up"] + fridge_trick + ["run"])
}

// What `journal` prints at the first question of the next run.
pub fn journal_page() -> List<Text> {
  lines = with_journal("--seed 1", ["journal"]).lines().map(line => copy line)
  question = lines.find_where(line => line.starts_with("> ")) else panic("nothing was asked")
  copy lines[question + 1..lines.size - 2]
}

pub fn expect_to_see(game: HostProcess, text: Str) {
  expect becomes_true(1s, () => game.stdout().contains(text))
}

// Starts a run with this journal, and waits for its first question.
pub fn start_run(options: Str = "", journal: Str = "j") -> HostProcess {
  game = start_command("--journal {journal} {options}".trim())
  expect_to_see(game, "\n> ")
  game
}

// Makes this move, which has to stop the run with nothing shown and nothing saved.
pub fn expect_stop(game: HostProcess, move: Str) {
  shown = game.stdout()
  saved = read_file_bytes("j")
  game.type_text("{move}\n")
  expect game.wait_for_exit(1s) == 2 and game.stderr().contains("j")
  expect game.stdout() == shown and read_file_bytes("j") == saved
}

// The game has to refuse this journal before any play.
pub fn expect_refusal(path: Str) {
  run = run_command("--journal {path}", input: "give up\n")
  expect run.exit_code == 2 and run.stderr.contains(path) and run.stdout == ""
}
