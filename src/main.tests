// What main does with its options and its output. The tests in end_to_end/ play the game itself.
import system { FakeDisk, FakeEnv, FakeLog, FakeStdin }
import server/scenarios { becomes_true, run_command, start_command }
import ./end_to_end/helpers { as_input, every_question, fridge_with_bulb, one_round, with_game }
import ./full_output { FullOutput }

test "a duel has at least one round" with scenarios {
  with_game(() => { expect run_command("--rounds 0").exit_code == 2 })
}

test "a question is printed before the game waits for its reply" with scenarios {
  with_game(() => {
    game = start_command("")
    expect becomes_true(1s, () => game.stdout().ends_with("or Enter to wait.\n"))
    game.type_text("quit\n")
    expect game.wait_for_exit(1s) == 0
  })
}

data CrampedRun { exit_code: u8, written: List<u8>, complaints: List<Text>, journal: List<u8>? }

// Plays a new duel with these replies, and with room for so many bytes of output.
fn play_with_room(room: Size, options: Str, replies: [Text]) -> CrampedRun {
  arguments = "{one_round} {options}".words().map(word => copy word)
  env = FakeEnv { arguments, trusts_arguments: true }
  input = FakeStdin.new(as_input(replies))
  var output = FullOutput { room }, log = FakeLog.new(), disk = FakeDisk.new()
  with Env = take env,
      Stdin = take input,
      Console, Stdout = edit output,
      Log = edit log,
      Fs, Disk, FileInfo, FileControl = edit disk {
    exit_code = main()
    CrampedRun {
      exit_code,
      written: Stdout.written,
      complaints: Log.lines,
      journal: Fs.files.get("j"),
    }
  }
}

test "wherever the output is cut off, only replies to whole questions are acted on" {
  options = each("--journal j", "")
  replies = each<List<Text>>(
    every_question,
    ["help", "saw 5?", "saw 5"] + fridge_with_bulb + ["swap bulb purr", "", "resign"],
    ["give up", "quit"],
  )
  whole = play_with_room(1_000_000, options, replies)
  expect whole.exit_code == 0 and whole.complaints.is_empty()
  expect play_with_room(whole.written.size, options, replies) == whole

  // Each line is lost in turn, either all of it or just its end.
  var at = 0, asked = 0
  for line in whole.written.utf8_lossy().lines() {
    expected = play_with_room(1_000_000, options, replies.first_items(asked)).journal
    for room in [at, at + line.size] {
      run = play_with_room(room, options, replies)
      expect run.journal == expected and run.exit_code == 2
      expect run.complaints == ["riddles: can't write its output"]
    }

    at += line.size + 1
    if line.starts_with("> ") { asked += 1 }
  }
}
