// The player's riddle: drafting it, revealing its clues, and the computer's hunches and bets.
import random
import server/scenarios
import /src/samples { fair_clues, holders, typed }
import /src/things { Thing }
import /src/traits { Trait }
import ./helpers {
  after, asked_again, enters, fridge_trick, one_round, play, play_as_setter, with_game,
}

test "every thing can be the answer of the player's riddle" with scenarios {
  with_game(() => {
    var rng = random.new(0)
    for answer in Thing.all {
      clues = [5, 4, 3].filter_map(count => fair_clues(answer, [], count, edit rng)).first()
        else panic("no riddle for {answer.name}")
      text = play_as_setter(one_round, [answer.name, typed(clues)] + enters(6))
      expect text.contains("The answer is the {answer.title}.") and not text.contains("Refused")
    }
  })
}

test "the player can go back and pick another thing" with scenarios {
  with_game(() => {
    text =
      play_as_setter(one_round, ["unicorn", "comb", "back", "cat", "purr run climb", "", "", ""])
    expect text.contains("The answer is the cat.")
  })
}

test "an ambiguous riddle is refused with a second answer, and can be mended" with scenarios {
  with_game(() => {
    text = play_as_setter(one_round, ["comb", "teeth spine tail", "teeth spine tail pocket"])
    (refusal, some(_)) = text.cut_text("That's a fair riddle.") else panic("it wasn't accepted")
    expect refusal.contains("Refused: that also fits the cat.\n  I have teeth.\n")
  })
}

test "a refusal gives its real reason" with scenarios {
  with_game(() => {
    (clues, reason) = each(
      ("teeth tail purr", `"I purr." isn't true of the comb.`),
      ("tail pocket teeth tail", `"I have a tail." is there more than once.`),
      ("tail pocket", "a riddle needs at least 3 clues."),
      ("teeth spine tail pocket point handle", "a riddle has at most 5 clues."),
    )
    text = play_as_setter(one_round, ["comb", clues, "", ""])
    expect text.contains("Refused: {reason}\n") and not text.contains("Clue 1")
  })
}

test "`try` lists what fits after each clue, unless one is false" with scenarios {
  with_game(() => {
    replies: List<Text> = ["fridge", "try run purr", "try run purr freeze metal", "try run teeth"]
    lures = "  after run: baby, cat, dog, bathtub, candle, clock and 10 more\n"
      + "  after purr: cat, computer, fridge, washer\n"
    responses: List<Text> = [
      "{lures}Refused: a riddle needs at least 3 clues.",
      "{lures}  after freeze: cat, fridge, computer\n  after metal: fridge\n"
        + `That would be fair. To set it, type it without "try".`,
      `Refused: "I have teeth." isn't true of the fridge.`,
    ]
    question = "Name 3 to 5 traits of the fridge, misleading ones first."
    expect play_as_setter("--seed 1", replies)
      .ends_with(asked_again(question, responses) + "Goodbye.\n")
  })
}

test "a false, ambiguous or merely previewed riddle is never played" with scenarios {
  with_game(() => {
    clues = each("teeth tail purr", "teeth spine tail", "try teeth spine tail pocket")
    expect not play_as_setter(one_round, ["comb", clues, "", ""]).contains("Clue 1")
  })
}

test "the words of other questions reveal no clue, whether lines end with LF or CR LF"
    with scenarios {
  with_game(() => {
    replies = ["give up"] + fridge_trick + ["wait", "back", "give up", "", ""]
    text = play(one_round, replies)
    question = "Reveal which: run, purr, freeze, metal? Enter takes the first."
    responses = List<Text>.filled(3, "That isn't one of your hidden clues.")
    expect text.contains(asked_again(question, responses) + "\nClue 1 of 4 [run]")
    expect text.ends_with("You win the duel, 53 to 47. Well misled!\n")
    expect play(one_round, replies.map(reply => "{reply}\r")) == text
  })
}

test "the same clues lose if the giveaway is revealed too soon" with scenarios {
  with_game(() => {
    text = play_as_setter(one_round, fridge_trick + ["teeth", "metal", "freeze", ""])
    expect text.contains("That isn't one of your hidden clues.")
    expect text.contains("Clue 1 of 4 [metal]")
    expect text.contains("Right! The answer is the fridge.")
    expect text.contains("I win the duel")
  })
}

test "the computer says the same about the same clues, whatever the object is" with scenarios {
  with_game(() => {
    (thing, last) = each(("cat", "climb"), ("fridge", "metal"), ("computer", "keys"))
    text = play_as_setter(one_round, [thing, "run purr freeze {last}", "", ""])
    expect text.contains("The baby, perhaps? I'm only 12% sure, so I'll wait.")
    expect text.contains("I'm 67% sure that it's the cat, and I stake 4 on it!")
  })
}

test "a tie is broken the same way, whatever the object and the hidden clues are" (
  opening: Trait,
  seed: u8,
) with scenarios {
  with_game(() => {
    var rng = random.new(seed), first_hunches = Set<Text>()
    count = rng.between(3, 5)
    for answer in rng.sample(holders([opening]), 4) {
      clues = fair_clues(answer, [opening], count, edit rng) else continue
      text = play_as_setter("--seed {seed} --rounds 1", [answer.name, typed(clues), ""])
      rest = after("That's a fair riddle.", text)
      first_hunches.add(
        rest.lines().first_where(line => line.contains("% sure")) else panic("{rest}")
      )
    }

    expect first_hunches.size <= 1
  })
}

test "the guess that's settled is the one that was spoken, however early it comes" with scenarios {
  with_game(() => {
    clues = each("purr freeze metal run", "purr freeze metal run plug")
    text = play_as_setter(one_round, ["fridge", clues, ""])
    expect text.contains("it's the cat, and I stake 3 on it!\n\nThe answer is the fridge.")
    expect text.contains("Clue 3 rules out the cat.\nYou win 3 points.")
  })
}

test "the computer doesn't stake 5 to win the player's last point" with scenarios {
  with_game(() => {
    round: List<Text> = ["give up", "fridge", "run bulb freeze open", "", ""]
    rest = after("You have 1, and I have 99.", play("--seed 1", round.repeat(4)))
    expect rest.contains("I'm 100% sure that it's the fridge, and I stake 1 on it!")
    expect rest.contains("I win 1 point.")
  })
}
