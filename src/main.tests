// These tests run the real main on a simulated machine.
import crc
import file_details
import io
import server/scenarios {
  DiskFault, HostProcess, becomes_true, main_host, power_loss, read_file_bytes, remove_file,
  run_command, set_disk_fault, start_command, write_file,
}
import system { FakeDisk, FakeEnv, FakeLog, FakeStdin }
import tasks
import ./end_to_end/helpers {
  after_run, already_swapped, every_question, given_up_saw, journal_page, leave_after_run, no_duels,
  win_first_duel, with_game,
}
import ./full_output { FullOutput }

const fridge_trick = "fridge\nrun purr freeze metal"

test "a question is printed before the game waits for its reply" with scenarios {
  with_game(() => {
    game = start_command("")
    expect becomes_true(1s, () => game.stdout().ends_with("or Enter to wait.\n"))
    game.type_text("quit\n")
    expect game.wait_for_exit(1s) == 0
  })
}

test "a duel has at least one round" with scenarios {
  with_game(() => { expect run_command("--rounds 0").exit_code == 2 })
}

// Plays with the journal "j", and returns what's printed from the record on.
fn with_journal(options: Str, input: Str) -> Text {
  run = run_command("--journal j {options}".trim(), input)
  expect run.exit_code == 0 and run.stderr == ""
  (_, some(rest)) = run.stdout.cut_text("to leave\n\n") else panic("no rules in: {run.stdout}")
  rest
}

const fridge_round = "give up\n{fridge_trick}\n\n\n"

fn expect_refusal(path: Str) {
  run = run_command("--journal {path}", input: "give up\n")
  expect run.exit_code == 2 and run.stderr.contains(path) and run.stdout == ""
}

test "a file that isn't a whole journal is refused before any play, and left alone" with scenarios {
  with_game(() => {
    win_first_duel()
    whole = read_file_bytes("j") else panic("nothing was saved")
    contents = each(copy "hello".bytes, copy whole[..whole.size / 2])
    write_file("rivalry.dat", contents)
    expect_refusal("rivalry.dat")
    expect read_file_bytes("rivalry.dat") == contents
  })
}

test "a folder, a path in no folder and a file that can't be read are refused" with scenarios {
  with_game(() => {
    write_file("folder/notes", "hello")
    write_file("private", "")
    main_host().edit_disk((edit disk) => disk.denied = ["private"])
    expect_refusal(each("folder", "nowhere/rivalry.dat", "private"))
    expect read_file_bytes("folder/notes") == copy "hello".bytes
  })
}

// Starts a run with the journal "j", and waits for its first question.
fn start_run(options: Str = "") -> HostProcess {
  game = start_command("--journal j {options}".trim())
  expect becomes_true(1s, () => game.stdout().contains("\n> "))
  game
}

// Makes this move, which has to stop the run with nothing shown and nothing saved.
fn expect_stop(game: HostProcess, move: Str) {
  shown = game.stdout()
  saved = read_file_bytes("j")
  game.type_text("{move}\n")
  expect game.wait_for_exit(1s) == 2 and game.stderr().contains("j")
  expect game.stdout() == shown and read_file_bytes("j") == saved
}

test "a move that can't be saved isn't shown, and leaves the file as it was" with scenarios {
  with_game(() => {
    at = each(0, 1, 2, 4, 5, 6, 7)  // Picking a thing isn't a move.
    _ = with_journal("--seed 1 --rounds 1", every_question[..at].map(reply => "{reply}\n").join(""))
    game = start_run()
    if at == 4 {
      game.type_text("cat\n")
      expect becomes_true(1s, () => game.stdout().contains("traits of the cat"))
    }

    set_disk_fault(each(DiskFault.full, DiskFault.error))
    expect_stop(game, each(every_question[at][..], "resign"))
  })
}

// The new file is in place by then. NOTES.md allows this.
test "if only a save's last sync fails, the move isn't shown, but stands" with scenarios {
  with_game(() => {
    game = start_run("--seed 1")
    shown = game.stdout()
    set_disk_fault(:error_after(1))
    game.type_text("cat 5\n")
    expect game.wait_for_exit(1s) == 2 and game.stderr().starts_with("riddles: \"j\": ")
    expect game.stdout() == shown

    set_disk_fault(:ok)
    expect journal_page() == [no_duels, "My saw: spine eat handle (-5)"]
  })
}

test "a lost bet outlasts a kill or a power cut, and is counted once" with scenarios {
  with_game(() => {
    game = start_run("--seed 1")
    game.type_text("\ncat 5\n")
    expect becomes_true(1s, () => game.stdout().contains("The answer is the saw."))
    if each(false, true) { power_loss() } else { game.signal(:kill) }

    text = with_journal("", "")
    expect text.contains("We carry on. You have 45, and I have 55.") and text.contains("> Pick a")
    expect journal_page() == [no_duels, "My saw: spine eat handle (-5)"]
  })
}

test "of two runs with one journal, the second to move is stopped" with scenarios {
  with_game(() => {
    first = start_run("--seed 1")
    second = start_run()
    (quick, slow) = each((first, second), (second, first))
    quick.type_text("cat 5\n")
    expect becomes_true(1s, () => quick.stdout().contains("The answer is the saw."))

    expect_stop(slow, each("saw 5", "cat 5", "", "resign"))
    expect slow.stderr().starts_with("riddles: j: this journal has changed")
    expect journal_page() == [no_duels, "My saw: spine eat handle (-5)"]
  })
}

test "when three runs race, the record has just the results that were shown" with scenarios {
  with_game(() => {
    runs = simulate(only: [], () => {
      tasks.map_index(3, _ => run_command("--journal j", input: "resign\n"))
    })

    shown = runs.count(run => run.stdout.contains("You resign"))
    expect shown >= 1 and runs.count(run => run.exit_code == 2) == 3 - shown
    expect journal_page()[0] == "Duels: you have won 0, lost {shown} and drawn 0."
  })
}

test "whatever fails, a result that was shown is kept, and none is counted twice" with scenarios {
  with_game(() => {
    run = simulate(() => run_command("--journal j --seed 1 --rounds 1", input: fridge_round))
    page = journal_page()
    power_loss()
    expect journal_page() == page

    states: List<List<Text>> = [
      [no_duels, "No riddles yet."],
      [no_duels, given_up_saw],
      [
        "Duels: you have won 1, lost 0 and drawn 0.",
        given_up_saw,
        "Your fridge: run purr freeze metal (+4)",
      ],
    ]
    expect states.find(page) is some(kept) and kept >= run.stdout.count("The answer is")
  })
}

test "a file that's forged with a good checksum is refused before any play, or else plays on"
    with scenarios {
  with_game(() => {
    revealed = "dog 2\n{fridge_trick}\nrun\n"
    _ = with_journal("--seed 1", each("\n", revealed, "{revealed}swap purr glass\n"))
    whole = read_file_bytes("j") else panic("nothing was saved")
    start = whole.find_or_end('\n') + 1
    change = each(u8(1), u8(2), u8(32))
    var played = 0
    for at in start..whole.size - 4 {
      var body = copy whole[start..whole.size - 4]
      body[at - start] ^= change
      write_file("j", concat([whole[..start], body, crc.crc32(0, body).le_bytes()]))
      run = run_command("--journal j", input: "\n\n\n\n\n{fridge_round}")
      expect run.exit_code == if run.stdout.is_empty() { 2 } else { 0 }
      if run.exit_code == 0 { played += 1 }
    }

    expect played > 0
  })
}

// Gives up on the saw and sets a riddle about the fridge, with a new journal. Returns what's
// printed once the riddle is accepted.
fn fridge_riddle(clues: Str, input: Str) -> Text {
  text = with_journal("--seed 1", "give up\nfridge\n{clues}\n{input}")
  (_, some(rest)) = text.cut_text("That's a fair riddle.\n") else panic("it wasn't accepted")
  rest
}

test "a swap outlasts a kill or a power cut, and there's no second one" with scenarios {
  with_game(() => {
    (before, after) = each(("", "run\n"), ("run\n", ""))
    _ = fridge_riddle("run bulb freeze metal", before)
    game = start_run()
    game.type_text("swap bulb purr\n")
    expect becomes_true(1s, () => game.stdout().contains("Swapped bulb for purr."))
    if each(false, true) { power_loss() } else { game.signal(:kill) }

    _ = with_journal("", after)
    text = with_journal("", "swap purr glass\n\n")
    expect text.contains("{after_run}{already_swapped}\n{after_run}\nClue 2 of 4 [purr]")
    expect journal_page().last() == "Your fridge: run purr freeze metal (+4)"
  })
}

test "a swap that can't be saved isn't shown, and leaves the file as it was" with scenarios {
  with_game(() => {
    leave_after_run()
    game = start_run()
    set_disk_fault(each(DiskFault.full, DiskFault.error))
    expect_stop(game, "swap purr glass")
  })
}

test "when three runs race to swap, just one does, and its clue is kept" with scenarios {
  with_game(() => {
    leave_after_run()
    clues = ["glass", "bulb", "open"]
    runs = simulate(only: [], () => {
      tasks.map_index(3, at => run_command("--journal j", input: "swap purr {clues[at]}\n"))
    })

    expect runs.count(run => run.stdout.contains("Swapped")) == 1
    winner = runs.find_where(run => run.stdout.contains("Swapped")) else panic("nobody swapped")
    expect with_journal("", "").contains("> Reveal which: {clues[winner]}, freeze, metal?")
  })
}

// Makes a symbolic link that will outlast a power cut.
fn link(at: Str, target: Str) {
  main_host().run_function(() => {
    file_details.make_symlink(system.any_path(target), system.any_path(at)) catch e { panic("{e}") }
    io.sync_parent(system.any_path(at)) catch e { panic("{e}") }
  })
}

test "through links, a result that was shown after a failed save outlasts a power cut"
    with scenarios {
  with_game(() => {
    for folder in ["A", "B", "C"] { write_file("{folder}/notes", "") }
    _ = run_command("--journal B/j --seed 1")
    link("A/j", "../B/j")
    link("C/j", "../A/j")
    path = each("B/j", "A/j", "C/j")
    command = "--journal {path}"

    game = start_command(command)
    expect becomes_true(1s, () => game.stdout().contains("\n> "))
    set_disk_fault(:error_after(1))
    game.type_text("saw 5\n")
    expect game.wait_for_exit(1s) == 2
    expect_refusal(path)  // The result can't be made to last yet.

    set_disk_fault(:ok)
    expect run_command(command).stdout.contains("We carry on. You have 65, and I have 35.")
    power_loss()
    expect run_command(command).stdout.contains("We carry on. You have 65, and I have 35.")
  })
}

// The ways in which one more link can lead to a file.
type Hop = relative | absolute | beside | to_folder | up_from_linked_folder

type Route = List<Hop> where it.size <= 4

// Makes a chain of links that ends at "0/j", which needn't exist, and returns where it starts.
fn link_to_journal(route: [Hop]) -> Text {
  write_file("0/notes", "")
  var folder = "0", name = "j"
  for at, hop in route {
    next = "{at + 1}"
    write_file("{next}/deep/notes", "")
    (folder, name) = match hop {
      :relative => {
        link("{next}/j", "../{folder}/{name}")
        (next, "j")
      }
      :absolute => {
        link("{next}/j", "/here/{folder}/{name}")
        (next, "j")
      }
      :beside => {
        link("{folder}/j{next}", name)
        (folder, "j{next}")
      }
      :to_folder => {
        link("{next}/folder", "../{folder}")
        ("{next}/folder", name)
      }
      :up_from_linked_folder => {
        link("{next}/deep/j", "../../{folder}/{name}")
        link("short{next}", "{next}/deep")
        ("short{next}", "j")
      }
    }
  }

  "{folder}/{name}"
}

test "by any links, whichever sync fails, a power cut takes back nothing that was shown" (
  route: Route,
) with scenarios {
  with_game(() => {
    path = link_to_journal(route)

    // A new duel, a guess and a resignation are saved, with two syncs each.
    set_disk_fault(:error_after(each(0..6)))
    run = run_command("--journal {path} --seed 1", input: "saw 5\nresign\n")
    expect run.exit_code == 2
    set_disk_fault(:ok)

    shown = run_command("--journal {path} --seed 1", input: "journal\n").stdout
    expect shown.contains("My saw: spine eat handle (+15)") or not run.stdout.contains("Right!")
    saved = read_file_bytes("0/j")
    power_loss()
    expect saved is not none and read_file_bytes("0/j") == saved
  })
}

data CrampedRun { exit_code: u8, written: List<u8>, complaints: List<Text>, journal: List<u8>? }

// Plays a new duel with these replies, and with room for so many bytes of output.
fn play_with_room(room: Size, options: Str, replies: [Text]) -> CrampedRun {
  arguments = "--seed 1 --rounds 1 {options}".words().map(word => copy word)
  env = FakeEnv { arguments, trusts_arguments: true }
  input = FakeStdin.new(replies.map(reply => "{reply}\n").join(""))
  var output = FullOutput { room }, log = FakeLog.new(), disk = FakeDisk.new()
  with Env = take env,
      Stdin = take input,
      Console, Stdout = edit output,
      Log = edit log,
      Fs, Disk, FileInfo, FileControl = edit disk {
    exit_code = main()
    CrampedRun {
      exit_code,
      written: Stdout.written,
      complaints: Log.lines,
      journal: Fs.files.get("j"),
    }
  }
}

test "wherever the output is cut off, only replies to whole questions are acted on" {
  options = each("--journal j", "")
  replies = each<List<Text>>(
    every_question,
    ["help", "saw 5?", "saw 5", "fridge", "run bulb freeze metal", "swap bulb purr", "", "resign"],
    ["give up", "quit"],
  )
  whole = play_with_room(1_000_000, options, replies)
  expect whole.exit_code == 0 and whole.complaints.is_empty()
  expect play_with_room(whole.written.size, options, replies) == whole

  // Each line is lost in turn, either all of it or just its end.
  var at = 0, asked = 0
  for line in whole.written.utf8_lossy().lines() {
    expected = play_with_room(1_000_000, options, replies.first_items(asked)).journal
    for room in [at, at + line.size] {
      run = play_with_room(room, options, replies)
      expect run.journal == expected and run.exit_code == 2
      expect run.complaints == ["riddles: can't write its output"]
    }

    at += line.size + 1
    if line.starts_with("> ") { asked += 1 }
  }
}
