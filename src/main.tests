// These tests run the real main on a simulated machine.
import server/scenarios { run_command }

fn with_game(scene: fn()) { scenarios.run(main, autostart: false, scene) }

test "the player can look in the catalog, in lines that fit a terminal" with scenarios {
  with_game(() => {
    run = run_command("", input: "Things\nquit\n")
    expect run.stdout.contains("baby, balloon, banana")
    expect run.stdout.lines().all(line => line.size < 80)
  })
}

test "quitting or the end of the input ends the game quietly" with scenarios {
  with_game(() => {
    run = run_command("", input: each("quit\n", ""))
    expect run.exit_code == 0 and run.stderr == ""
    expect run.stdout.ends_with("Goodbye.\n")
  })
}
