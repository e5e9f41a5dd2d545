// Failing disks, kills and power cuts, with the journal reached directly and then through links.
import file_details
import io
import system
import server/scenarios {
  DiskFault, main_host, power_loss, read_file_bytes, run_command, set_disk_fault, write_file,
}
import ./helpers {
  after_run, already_swapped, as_input, every_question, expect_refusal, expect_stop, expect_to_see,
  fridge_round, fridge_with_bulb, given_up_saw, journal_page, leave_after_run, no_duels, one_round,
  play, start_run, with_game, with_journal,
}

test "a move that can't be saved isn't shown, and leaves the file as it was" with scenarios {
  with_game(() => {
    at = each(0, 1, 2, 4, 5, 6, 7)  // Picking a thing isn't a move.
    _ = with_journal(one_round, every_question[..at])
    game = start_run()
    if at == 4 {
      game.type_text("cat\n")
      expect_to_see(game, "traits of the cat")
    }

    set_disk_fault(each(DiskFault.full, DiskFault.error))
    expect_stop(game, each(every_question[at][..], "resign"))
  })
}

test "a swap that can't be saved isn't shown, and leaves the file as it was" with scenarios {
  with_game(() => {
    leave_after_run()
    game = start_run()
    set_disk_fault(each(DiskFault.full, DiskFault.error))
    expect_stop(game, "swap purr glass")
  })
}

// The new file is in place by then. NOTES.md allows this.
test "if only a save's last sync fails, the move isn't shown, but stands" with scenarios {
  with_game(() => {
    game = start_run("--seed 1")
    shown = game.stdout()
    set_disk_fault(:error_after(1))
    game.type_text("cat 5\n")
    expect game.wait_for_exit(1s) == 2 and game.stderr().starts_with("riddles: \"j\": ")
    expect game.stdout() == shown

    set_disk_fault(:ok)
    expect journal_page() == [no_duels, "My saw: spine eat handle (-5)"]
  })
}

test "a lost bet outlasts a kill or a power cut, and is counted once" with scenarios {
  with_game(() => {
    game = start_run("--seed 1")
    game.type_text("\ncat 5\n")
    expect_to_see(game, "The answer is the saw.")
    if each(false, true) { power_loss() } else { game.signal(:kill) }

    text = with_journal("", [])
    expect text.contains("We carry on. You have 45, and I have 55.") and text.contains("> Pick a")
    expect journal_page() == [no_duels, "My saw: spine eat handle (-5)"]
  })
}

test "a swap outlasts a kill or a power cut, and there's no second one" with scenarios {
  with_game(() => {
    (before, after) = each<(List<Text>, List<Text>)>(([], ["run"]), (["run"], []))
    _ = with_journal("--seed 1", ["give up"] + fridge_with_bulb + before)
    game = start_run()
    game.type_text("swap bulb purr\n")
    expect_to_see(game, "Swapped bulb for purr.")
    if each(false, true) { power_loss() } else { game.signal(:kill) }

    _ = with_journal("", after)
    text = with_journal("", ["swap purr glass", ""])
    expect text.contains("{after_run}{already_swapped}\n{after_run}\nClue 2 of 4 [purr]")
    expect journal_page().last() == "Your fridge: run purr freeze metal (+4)"
  })
}

test "whatever fails, a result that was shown is kept, and none is counted twice" with scenarios {
  with_game(() => {
    run = simulate(() => run_command("--journal j {one_round}", input: as_input(fridge_round)))
    page = journal_page()
    power_loss()
    expect journal_page() == page

    states: List<List<Text>> = [
      [no_duels, "No riddles yet."],
      [no_duels, given_up_saw],
      [
        "Duels: you have won 1, lost 0 and drawn 0.",
        given_up_saw,
        "Your fridge: run purr freeze metal (+4)",
      ],
    ]
    expect states.find(page) is some(kept) and kept >= run.stdout.count("The answer is")
  })
}

// Makes a symbolic link that will outlast a power cut.
fn link(at: Str, target: Str) {
  main_host().run_function(() => {
    file_details.make_symlink(system.any_path(target), system.any_path(at)) catch e { panic("{e}") }
    io.sync_parent(system.any_path(at)) catch e { panic("{e}") }
  })
}

test "through links, a result that was shown after a failed save outlasts a power cut"
    with scenarios {
  with_game(() => {
    for folder in ["A", "B", "C"] { write_file("{folder}/notes", "") }
    _ = play("--journal B/j --seed 1", [])
    link("A/j", "../B/j")
    link("C/j", "../A/j")
    path = each("B/j", "A/j", "C/j")

    game = start_run(journal: path)
    set_disk_fault(:error_after(1))
    game.type_text("saw 5\n")
    expect game.wait_for_exit(1s) == 2
    expect_refusal(path)  // The result can't be made to last yet.

    set_disk_fault(:ok)
    expect play("--journal {path}", []).contains("We carry on. You have 65, and I have 35.")
    power_loss()
    expect play("--journal {path}", []).contains("We carry on. You have 65, and I have 35.")
  })
}

// The ways in which one more link can lead to a file.
type Hop = relative | absolute | beside | to_folder | up_from_linked_folder

type Route = List<Hop> where it.size <= 4

// Makes a chain of links that ends at "0/j", which needn't exist, and returns where it starts.
fn link_to_journal(route: [Hop]) -> Text {
  write_file("0/notes", "")
  var folder = "0", name = "j"
  for at, hop in route {
    next = "{at + 1}"
    write_file("{next}/deep/notes", "")
    (folder, name) = match hop {
      :relative => {
        link("{next}/j", "../{folder}/{name}")
        (next, "j")
      }
      :absolute => {
        link("{next}/j", "/here/{folder}/{name}")
        (next, "j")
      }
      :beside => {
        link("{folder}/j{next}", name)
        (folder, "j{next}")
      }
      :to_folder => {
        link("{next}/folder", "../{folder}")
        ("{next}/folder", name)
      }
      :up_from_linked_folder => {
        link("{next}/deep/j", "../../{folder}/{name}")
        link("short{next}", "{next}/deep")
        ("short{next}", "j")
      }
    }
  }

  "{folder}/{name}"
}

test "by any links, whichever sync fails, a power cut takes back nothing that was shown" (
  route: Route,
) with scenarios {
  with_game(() => {
    path = link_to_journal(route)

    // A new duel, a guess and a resignation are saved, with two syncs each.
    set_disk_fault(:error_after(each(0..6)))
    run = run_command("--journal {path} --seed 1", input: "saw 5\nresign\n")
    expect run.exit_code == 2
    set_disk_fault(:ok)

    shown = play("--journal {path} --seed 1", ["journal"])
    expect shown.contains("My saw: spine eat handle (+15)") or not run.stdout.contains("Right!")
    saved = read_file_bytes("0/j")
    power_loss()
    expect saved is not none and read_file_bytes("0/j") == saved
  })
}
