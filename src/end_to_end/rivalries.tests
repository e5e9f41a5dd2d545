// What a journal carries from one duel to the next, and the commands `journal` and `resign`.
import server/scenarios { read_file_bytes, remove_file }
import ./helpers {
  enters, every_question, fridge_round, fridge_trick, given_up_saw, journal_page, leave_after_run,
  no_duels, one_round, play, win_first_duel, with_game, with_journal,
}

test "the next duel counts the last, and avoids its answers" (seed: Int) with scenarios {
  with_game(() => {
    win_first_duel()
    text = with_journal("--seed {seed}", ["give up"])
    expect text.starts_with("Duels: you have won 1, lost 0 and drawn 0.\n\n== Round 1 of 4: my")
    expect text.contains("You have 49, and I have 51.")
    expect not text.contains("The answer is the saw") and not text.contains("is the fridge")
  })
}

test "the last duel's riddles and the player's taste carry on" with scenarios {
  with_game(() => {
    chair: List<Text> = ["give up", "chair", "legs arms kitchen", "", ""]
    (is_rematch, round, bet, payment) = each(
      (true, fridge_round, "I purr.\nI'm 64% sure that it's the fridge, and I stake 4", "I win 12"),
      (true, chair, "I have arms.\nI'm 80% sure that it's the chair, and I stake 4", "I win 8"),
      (false, chair, "I have arms.\nI'm 86% sure that it's the baby, and I stake 5", "You win 5"),
    )
    if is_rematch { win_first_duel() }

    text = with_journal("--seed 1", round)
    expect text.contains(bet) and text.contains("{payment} points.")
  })
}

test "the oldest of the last 40 riddles lasts a whole duel, and an older one is forgotten"
    with scenarios {
  with_game(() => {
    // The fridge riddle is the last of the first duel. Resigning lets an odd number follow it.
    later = each(39, 40)
    comb_round = ["give up", "comb", "pocket teeth tail"] + enters(3)
    win_first_duel()
    for _ in 0..19 { _ = with_journal(one_round, comb_round) }
    for _ in 38..later { _ = with_journal("--seed 1", ["give up", "resign"]) }

    _ = with_journal("--seed 2", comb_round)
    riddles = copy journal_page()[1..]
    expect riddles.size == 42
    expect riddles.count(line => line.contains(" fridge: ")) == 40 - later
    expect (riddles[0] == "Your fridge: run purr freeze metal (+4)") == (later == 39)

    _ = with_journal("", comb_round.repeat(each(0..3)))
    text = with_journal("", ["give up", "journal"] + fridge_trick + [""])
    expect not text.contains("My fridge")  // That would make its own clues familiar.
    expect text.contains("I run.\nThe fridge, perhaps?") == (later == 39)
  })
}

test "a rivalry is won, left, resumed and lost" with scenarios {
  with_game(() => {
    win_first_duel()
    _ = with_journal("--rounds 1 --seed 2", ["journal", "give up"] + fridge_trick + ["", "quit"])
    text = with_journal("", [""])
    expect text.contains("I run.\nThe fridge, perhaps? I'm only 12% sure, so I'll wait.")
    expect text.contains("I purr.\nI'm 64% sure that it's the fridge, and I stake 4 on it!")
    expect text.ends_with("I win the duel, 63 to 37, and I never told a lie.\n")
    expect journal_page()[0] == "Duels: you have won 1, lost 1 and drawn 0."
  })
}

test "the journal lists the record and the finished riddles, but not the one in play"
    with scenarios {
  with_game(() => {
    (options, replies, page) = each<(Str, List<Text>, List<Text>)>(
      ("--seed 1", [], [no_duels, "No riddles yet."]),
      ("--seed 1", ["", "quit"], [no_duels, "No riddles yet."]),
      ("--seed 1", ["give up"] + fridge_trick + ["run"], [no_duels, given_up_saw]),
      (
        one_round,
        fridge_round,
        [
          "Duels: you have won 1, lost 0 and drawn 0.",
          given_up_saw,
          "Your fridge: run purr freeze metal (+4)",
        ],
      ),
      (
        one_round,
        every_question,
        [
          "Duels: you have won 0, lost 0 and drawn 1.",
          "My saw: spine eat handle (0)",
          "Your cat: head eat purr (0)",
        ],
      ),
    )
    _ = with_journal(options, replies)
    expect journal_page() == page
  })
}

test "resigning is a loss, and the riddle in play teaches the computer nothing" with scenarios {
  with_game(() => {
    leave_after_run()
    expect with_journal("", ["resign"]).ends_with("first.\nYou resign, so I win the duel.\n")
    expect journal_page() == ["Duels: you have won 0, lost 1 and drawn 0.", given_up_saw]

    text = with_journal("", fridge_round)
    expect text.contains("== Round 1 of 4: my riddle ==")
    expect text.contains("I purr.\nI'm 67% sure that it's the cat")
  })
}

test "at any question, `journal` isn't a move, and `resign` ends the duel" with scenarios {
  with_game(() => {
    replies = every_question[..each(0..every_question.size)]
    question = with_journal(one_round, replies)
      .split_text("\n> ")
      .last()
      .map(rest => copy rest.trim_suffix("Goodbye.\n"))
    saved = read_file_bytes("j")
    expect with_journal("", ["Journal"]).contains("\n{no_duels}\n")
    expect read_file_bytes("j") == saved

    remove_file("j")
    text = with_journal(one_round, copy replies + ["journal", "resign"])
    expect question is some(asked) and text.contains("> {asked}{no_duels}\n")
    expect question is some(again) and text.ends_with("> {again}You resign, so I win the duel.\n")
    expect journal_page()[0] == "Duels: you have won 0, lost 1 and drawn 0."
  })
}

test "`journal` and `resign` are listed and understood only with a journal" with scenarios {
  with_game(() => {
    command = each("journal", "resign")
    expect with_journal("", ["help"]).contains("\n  {command} ")
    expect play(one_round, [command, "help"]) == play(one_round, ["unicorn", "help"])
    expect not play(one_round, ["help"]).contains(command)
  })
}
