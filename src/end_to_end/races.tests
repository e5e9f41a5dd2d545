// Several runs that share one journal, or only seem to.
import file_details
import tasks
import server/scenarios { main_host, run_command }
import ./helpers {
  expect_stop, expect_to_see, journal_page, leave_after_run, no_duels, play, start_run, with_game,
  with_journal,
}

test "of two runs with one journal, the second to move is stopped" with scenarios {
  with_game(() => {
    first = start_run("--seed 1")
    second = start_run()
    (quick, slow) = each((first, second), (second, first))
    quick.type_text("cat 5\n")
    expect_to_see(quick, "The answer is the saw.")

    expect_stop(slow, each("saw 5", "cat 5", "", "resign"))
    expect slow.stderr().starts_with("riddles: j: this journal has changed")
    expect journal_page() == [no_duels, "My saw: spine eat handle (-5)"]
  })
}

test "when three runs race, the record has just the results that were shown" with scenarios {
  with_game(() => {
    runs = simulate(only: [], () => {
      tasks.map_index(3, _ => run_command("--journal j", input: "resign\n"))
    })

    shown = runs.count(run => run.stdout.contains("You resign"))
    expect shown >= 1 and runs.count(run => run.exit_code == 2) == 3 - shown
    expect journal_page()[0] == "Duels: you have won 0, lost {shown} and drawn 0."
  })
}

test "when three runs race to swap, just one does, and its clue is kept" with scenarios {
  with_game(() => {
    leave_after_run()
    clues = ["glass", "bulb", "open"]
    runs = simulate(only: [], () => {
      tasks.map_index(3, at => run_command("--journal j", input: "swap purr {clues[at]}\n"))
    })

    expect runs.count(run => run.stdout.contains("Swapped")) == 1
    winner = runs.find_where(run => run.stdout.contains("Swapped")) else panic("nobody swapped")
    expect with_journal("", []).contains("> Reveal which: {clues[winner]}, freeze, metal?")
  })
}

test "a move that's made through one name isn't seen through a hard link" with scenarios {
  with_game(() => {
    _ = play("--seed 1 --journal a", [])
    main_host().run_function(() => {
      file_details.make_hard_link("a", "b") catch e { panic("{e}") }
    })

    _ = play("--journal a", ["saw 5"])
    expect play("--journal b", []).contains("We carry on. You have 50, and I have 50.")
    expect play("--journal a", []).contains("We carry on. You have 65, and I have 35.")
  })
}
