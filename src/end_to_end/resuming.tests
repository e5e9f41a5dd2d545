// Leaving a duel in a journal, and carrying on with it in a later run.
import server/scenarios { read_file_bytes, write_file }
import /src/duel { RoundCount }
import ./helpers {
  after, asked_again, enters, fridge_round, fridge_trick, journal_page, leave_after_run, one_round,
  play, win_first_duel, with_game, with_journal,
}

const options_ignored = "--rounds and --seed only apply to a new duel."

test "leaving before the first move doesn't get a different riddle" with scenarios {
  with_game(() => {
    duel = after("\n", with_journal("", []))
    expect with_journal("--seed 2", []).ends_with(duel)
  })
}

test "the computer's riddle is resumed at its question, whatever the options say" with scenarios {
  with_game(() => {
    _ = with_journal("--seed 1", ["", "quit"])
    replies = ["saw 5"] + fridge_trick + ["", "", "give up"]
    text = with_journal("--seed 7 --rounds 2", replies)
    expect text.starts_with("""
      Duels: you have won 0, lost 0 and drawn 0.
      We carry on. You have 50, and I have 50.
      --rounds and --seed only apply to a new duel.

      == Round 1 of 4: my riddle ==

      Clue 1 of 3 [spine]: I have a spine.

      Clue 2 of 3 [eat]: I eat.
      > Pays 2 to 1. Name a thing and a stake (up to 5), or Enter to wait.

      Right! The answer is the saw.
      """)
    expect text.contains("You win 10 points.")
    expect play("--seed 1", [""] + replies).ends_with(after("Round 2 of 4", text))
  })
}

test "a riddle that's resumed at its last clue shows them all, and then takes only a name"
    with scenarios {
  with_game(() => {
    _ = with_journal("--seed 1", enters(2))
    text = after("my riddle ==\n", with_journal("", ["", "wait", "saw 2", "saw"]))
    clues = "\nClue 1 of 3 [spine]: I have a spine.\n\nClue 2 of 3 [eat]: I eat.\n"
      + "\nClue 3 of 3 [handle]: I have a handle.\n"
    unknown = `Name a thing in the catalog. Type "things" to list them.`
    questions = asked_again(`That's all. What am I? Name a thing, or "give up".`, [
      unknown,
      unknown,
      "Only 1 point can be staked now.",
    ])
    expect text.starts_with("{clues}{questions}\nRight! The answer is the saw.")
    expect text.contains(
      "  3. I have a handle.\nMy decoy was the goldfish.\nNo points change hands.\n"
    )
  })
}

test "the player's riddle is resumed with its thing, its clues and its hunches" with scenarios {
  with_game(() => {
    leave_after_run()
    text = with_journal("", [""])
    expect text.starts_with("""
      Duels: you have won 0, lost 0 and drawn 0.
      We carry on. You have 49, and I have 51.

      == Round 1 of 4: your riddle ==
      Your thing is the fridge.

      Clue 1 of 4 [run]: I run.
      The baby, perhaps? I'm only 12% sure, so I'll wait.
      > Reveal which: purr, freeze, metal? Enter takes the first.

      Clue 2 of 4 [purr]: I purr.
      I'm 67% sure that it's the cat, and I stake 4 on it!
      """)
    expect text.contains("You win 4 points.")
  })
}

test "the player's clues are shown again in the order in which they were revealed" with scenarios {
  with_game(() => {
    _ = with_journal("--seed 1", [
      "give up",
      "fridge",
      "run glass freeze metal",
      "freeze",
      "run",
      "glass",
    ])
    text = with_journal("", ["swap metal bulb", "", "journal"])
    expect after("Your thing is the fridge.\n", text).starts_with("""

      Clue 1 of 4 [freeze]: I freeze.
      The fridge, perhaps? I'm only 29% sure, so I'll wait.

      Clue 2 of 4 [run]: I run.
      The cat, perhaps? I'm only 31% sure, so I'll wait.

      Clue 3 of 4 [glass]: There's glass in me.
      The computer, perhaps? I'm only 33% sure, so I'll wait.
      > Enter reveals your last clue.
      Swapped metal for bulb.
      > Enter reveals your last clue.

      Clue 4 of 4 [bulb]: I have a bulb.
      Now it can only be the fridge.
      """)
    expect text.contains("\nYour fridge: freeze run glass bulb (0)\n> ")
  })
}

test "a riddle is resumed once it has been accepted, and a draft isn't" with scenarios {
  with_game(() => {
    (draft, resumed) = each<(List<Text>, Str)>(
      (["fridge"], "> Pick a thing."),
      (["fridge", "try run purr freeze metal", "run purr freeze"], "> Pick a thing."),
      (fridge_trick, "Your thing is the fridge.\n> Reveal which: run, purr, freeze, metal?"),
    )
    _ = with_journal("--seed 1", ["give up"] + draft)
    expect with_journal("", []).contains("your riddle ==\n{resumed}")
  })
}

// None of these leaves a draft half made.
table Move | replies: List<Text> {
  enter    | [""]
  give_up  | ["give up"]
  bet      | ["dog 3"]
  comb     | ["comb", "teeth spine tail pocket"]
  cat      | ["cat", "eat head purr"]
  clue     | ["tail"]
  swap     | ["swap spine handle"]
  swap_too | ["swap teeth point"]
  journal  | ["journal"]
}

type Moves = List<Move> where it.size <= 30

test "a duel is the same when each move is made in a run of its own" (moves: Moves, seed: u8)
    with scenarios {
  with_game(() => {
    win_first_duel()
    start = read_file_bytes("j") else panic("nothing was saved")
    whole = with_journal("--seed {seed} --rounds 3", moves.flat_map(move => copy move.replies))
    ending = read_file_bytes("j")

    write_file("j", start)
    var pieces = copy with_journal("--seed {seed} --rounds 3", []).trim_suffix("Goodbye.\n")
    for move in moves {
      reminder = with_journal("--seed 300 --rounds 1", [])
      text = with_journal("--seed 300 --rounds 1", move.replies)
      news = text.strip_prefix(reminder.trim_suffix("Goodbye.\n")) else panic("{text}")
      pieces += news.trim_suffix("Goodbye.\n")
      if not news.ends_with("Goodbye.\n") { break }
    }

    expect pieces == whole.trim_suffix("Goodbye.\n") and read_file_bytes("j") == ending
  })
}

test "a duel that began with a look at the record says why it ignores `--rounds`" with scenarios {
  with_game(() => {
    win_first_duel()
    expect not with_journal("", ["journal", "quit"]).contains(options_ignored)
    plain = with_journal("", [])
    expect not plain.contains(options_ignored)

    clue = after("== Round 1 of 4: my riddle ==\n", plain)
    expect with_journal(each("--rounds 1", "--rounds 4", "--seed 2"), []) == """
      Duels: you have won 1, lost 0 and drawn 0.
      We carry on. You have 50, and I have 50.
      {options_ignored}

      == Round 1 of 4: my riddle ==
      {clue}
      """
  })
}

test "any `--rounds` or `--seed` either takes effect, or is said not to" (
  rounds: RoundCount?,
  seed: Int?,
) with scenarios {
  options = [rounds.map(count => "--rounds {count}"), seed.map(number => "--seed {number}")]
    .filter_map(option => option)
    .join(" ")
  with_game(() => {
    expect not play(options, []).contains(options_ignored)

    // An earlier duel is won, resigned or never played. So this run begins one.
    earlier = each<List<Text>>(fridge_round, ["resign"], [])
    if not earlier.is_empty() { _ = with_journal(one_round, earlier) }
    begun = with_journal(options, [])
    expect begun.contains("== Round 1 of {rounds else 4}: ") and not begun.contains(options_ignored)

    // It's resumed with a notice, even if the options are the ones that it began with.
    (record, some(duel)) = begun.cut('\n') else panic("no record")
    notice = if options.is_empty() { "" } else { "{options_ignored}\n" }
    expect with_journal(options, [])
      == "{record}\nWe carry on. You have 50, and I have 50.\n{notice}{duel}"
  })
}
