// Swapping a hidden clue. failures.tests and races.tests try it against the disk and other runs.
import codec
import server/scenarios { read_file_bytes, remove_file, write_file }
import ./helpers {
  after, after_run, already_swapped, fridge_trick, fridge_with_bulb, given_up_saw, journal_page,
  leave_after_run, no_duels, one_round, play, play_as_setter, with_game, with_journal,
}

const journaled = "--seed 1 --journal j"
const late_lure: List<Text> = fridge_with_bulb + ["run", "swap bulb purr", ""]

test "a lure that's swapped in wins a riddle that would have been lost" with scenarios {
  with_game(() => {
    text = play_as_setter(journaled, late_lure)
    expect text.contains("""
      > Reveal which: bulb, freeze, metal? Enter takes the first.
      Swapped bulb for purr.
      > Reveal which: purr, freeze, metal? Enter takes the first.

      Clue 2 of 4 [purr]: I purr.
      I'm 67% sure that it's the cat, and I stake 4 on it!

      The answer is the fridge.
        1. I run (so you'd better catch it).
        2. I purr (all night long).
        3. I freeze.
        4. I'm mostly metal.
      Clue 4 rules out the cat.
      You win 4 points.
      """)
    expect text.contains("You have 53, and I have 47.")
    expect journal_page() == [no_duels, given_up_saw, "Your fridge: run purr freeze metal (+4)"]

    remove_file("j")
    unswapped = play_as_setter(journaled, fridge_with_bulb + ["run", ""])
    expect unswapped.contains("I'm 100% sure that it's the fridge")
    expect unswapped.contains("I win 15 points.")
  })
}

test "a clue that was swapped out isn't familiar, and the next riddle has a swap of its own"
    with scenarios {
  with_game(() => {
    replies = late_lure + ["give up", "fridge", "bulb run purr", "bulb", "swap run handle"]
    text = play_as_setter(journaled, replies)
    expect ["onion", "houseplant"].any(thing => {
      text.contains("The {thing}, perhaps? I'm only 28% sure, so I'll wait.")
    })

    expect text.contains("Swapped run for handle.\n> Reveal which: handle, purr?")
  })
}

test "a clue can be swapped before any is revealed" with scenarios {
  with_game(() => {
    text = play_as_setter(journaled, fridge_trick + ["swap run open", "run", ""])
    expect text.contains("""
      Swapped run for open.
      > Reveal which: open, purr, freeze, metal? Enter takes the first.
      That isn't one of your hidden clues.
      > Reveal which: open, purr, freeze, metal? Enter takes the first.

      Clue 1 of 4 [open]
      """)
    expect text.contains("I'm only 7% sure, so I'll wait.")
  })
}

test "the last clue can be swapped" with scenarios {
  with_game(() => {
    replies: List<Text> = ["fridge", "run glass freeze metal", "", "", "", "swap metal bulb", ""]
    text = play_as_setter(journaled, replies)
    question = "> Enter reveals your last clue.\n"
    expect text.contains("{question}Swapped metal for bulb.\n{question}\nClue 4 of 4 [bulb]")
    expect text.contains("Now it can only be the fridge.")
    expect text.contains("No points change hands.")
    expect journal_page().last() == "Your fridge: run glass freeze bulb (0)"
  })
}

const swap_usage = `Name a hidden clue and then its replacement, as in "swap bulb purr".`

// These can't be made in `fridge_trick`, once "run" is revealed.
const refused_swaps: List<(Text, Text)> = [
  ("swap run bulb", `Refused: "run" isn't one of your hidden clues.`),
  ("swap bulb light", `Refused: "bulb" isn't one of your hidden clues.`),
  ("swap purr teeth", `Refused: "I have teeth." isn't true of the fridge.`),
  ("swap purr metal", `Refused: "metal" is in the riddle already.`),
  ("swap purr run", `Refused: "run" is in the riddle already.`),
  ("swap purr purr", `Refused: "purr" is in the riddle already.`),
  ("swap purr unicorn", `"unicorn" isn't a trait. Type "about fridge" to see its traits.`),
  ("swap unicorn glass", `"unicorn" isn't a trait. Type "about fridge" to see its traits.`),
  ("swap purr", swap_usage),
  ("swap purr glass bulb", swap_usage),
  ("swap", swap_usage),
]

const refused_lines: List<Text> = refused_swaps.map(((line, _)) => copy line)

test "refused swaps give their reasons and don't use up the swap, but an accepted one does"
    with scenarios {
  with_game(() => {
    tries = ["run"] + refused_lines + ["swap purr glass", "swap glass purr", ""]
    reasons = refused_swaps.map(((_, reason)) => "{reason}\n{after_run}").join("")
    text = play_as_setter(journaled, fridge_trick + tries)
    question = "> Reveal which: glass, freeze, metal? Enter takes the first.\n"
    expect text.contains(
      "{after_run}{reasons}Swapped purr for glass.\n{question}{already_swapped}\n{question}"
        + "\nClue 2 of 4 [glass]"
    )
    expect text.contains("I'm only 22% sure, so I'll wait.")
  })
}

test "after a swap, any two words are refused for that reason" with scenarios {
  with_game(() => {
    (line, reason) = refused_swaps[each(0..refused_swaps.size)]
    text = play_as_setter(journaled, fridge_with_bulb + ["swap bulb purr", "run", line])
    expected = if reason == swap_usage { swap_usage } else { already_swapped }
    expect text.ends_with("{after_run}{expected}\n{after_run}Goodbye.\n")
  })
}

test "a swap that would make the riddle ambiguous is refused with a second answer" with scenarios {
  with_game(() => {
    replies = fridge_trick + ["run", "swap metal kitchen", "swap metal bulb"]
    text = play_as_setter(journaled, replies)
    expect text.contains("{after_run}Refused: that also fits the cat.\n  I run.\n")
    expect text.contains("  I belong in the kitchen (at feeding time).\n")
    expect text.contains("{after_run}Swapped metal for bulb.\n")
  })
}

test "`swap` isn't understood at other questions, and costs nothing" with scenarios {
  with_game(() => {
    replies: List<Text> = [
      "swap spine teeth", "give up", "swap run purr", "fridge", "swap run purr",
    ]
    text = with_journal("--seed 1", replies)
    expect text.count("\nName a thing in the catalog.") == 2 and not text.contains("Clue 2")
    expect text.contains("You have 49, and I have 51.")
    expect text.contains(`"swap" isn't a trait.`)
  })
}

test "a swap plays the same without a journal" with scenarios {
  with_game(() => {
    replies = ["give up"] + late_lure
    duel = after("\n", with_journal("--seed 1", replies))
    expect duel.contains("Swapped") and play("--seed 1", replies).ends_with(duel)
  })
}

test "a refused swap saves nothing, and the next run may still swap" with scenarios {
  with_game(() => {
    leave_after_run()
    saved = read_file_bytes("j")
    _ = with_journal("", refused_lines + ["swap metal plug"])
    expect read_file_bytes("j") == saved
    expect with_journal("", ["swap purr glass"]).contains("Swapped purr for glass.")
  })
}

// The journal that the next test's first run left, when Rivalry was at version 1.
const swapped_in_version_1 =
  "RmFpciBidXQgTWlzbGVhZGluZyBSaWRkbGVzOiBhIGpvdXJuYWwKhqINBXdOhVSpWqtAvWQf1ECWKvXIG3ofSZuA"
    + "71mWTOcf/iFNKbasPMcfB8eFRrdhlz0BwiTBYsCGuWTAB2TA/0zAZTfAinlhwAdkYIk7P7pCMFshgO2A8IaWrlzo"
    + "3umBCwRggiSAyfgYMRgzYcB2QwEEwCSAgfy+Y2LAdkPA5AxiwHZDwEtJYsB2Q8Cs5aEEqj3whl+dFsAgwMn4wHZD"
    + "Y8DkDMBLScCs5YELBGAAZrS+pg=="

test "a swap is still used up in the next run, but not in the next duel" with scenarios {
  with_game(() => {
    moves = ["give up"] + fridge_with_bulb + ["run", "swap bulb purr"]
    if each(false, true) {
      write_file("j", codec.from_base64(swapped_in_version_1) else panic("it isn't base64"))
    } else {
      _ = with_journal("--seed 1", moves)
    }

    expect with_journal("", ["swap purr glass", "resign"])
      .ends_with("{after_run}{already_swapped}\n{after_run}You resign, so I win the duel.\n")

    text = with_journal(one_round, copy moves + [""])
    expect text.contains("Swapped bulb for purr.")
    expect text.ends_with("You win the duel, 53 to 47. Well misled!\n")
  })
}
