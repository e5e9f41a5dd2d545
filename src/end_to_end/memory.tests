// What the computer makes of the riddles that it has met earlier in a duel.
import server/scenarios
import ./helpers { enters, fridge_round, fridge_trick, one_round, play, play_as_setter, with_game }

// Gives up on each of the computer's riddles, and sets these. Returns what's printed for the last.
fn last_of(riddles: [List<Text>]) -> Text {
  replies = riddles.flat_map(riddle => ["give up"] + riddle + enters(4))
  text = play("--seed 1 --rounds {riddles.size}", replies)
  text.split_text("That's a fair riddle.").last() else panic("no riddle was accepted")
}

test "a repeated riddle is accepted, and the computer sees through it" with scenarios {
  with_game(() => {
    text = last_of([fridge_trick, fridge_trick])
    expect text.contains("I run.\nThe fridge, perhaps? I'm only 12% sure, so I'll wait.")
    expect text.contains("I purr.\nI'm 64% sure that it's the fridge, and I stake 4 on it!")
    expect text.contains("I win 12 points.")
  })
}

test "the README's riddle wins once, and then loses every time" with scenarios {
  with_game(() => {
    text = play("--seed 1", fridge_round + (fridge_round + [""]).repeat(3))
    expect text.lines().filter(line => line.contains("and I stake")) == [
      "I'm 67% sure that it's the cat, and I stake 4 on it!",
      "I'm 64% sure that it's the fridge, and I stake 4 on it!",
      "I'm 65% sure that it's the fridge, and I stake 4 on it!",
      "I'm 66% sure that it's the fridge, and I stake 4 on it!",
    ]
    expect text.ends_with("I win the duel, 86 to 14, and I never told a lie.\n")
  })
}

test "clues that were never revealed are familiar too" with scenarios {
  with_game(() => {
    text = last_of([fridge_trick, ["fridge", "metal freeze purr run"]])
    expect text.contains("metal.\nThe fridge, perhaps? I'm only 18% sure, so I'll wait.")
    expect text.contains("I freeze.\nI'm 88% sure that it's the fridge, and I stake 5 on it!")
    expect text.contains("I win 15 points.")
  })
}

test "the player can bluff with an old riddle's clues" with scenarios {
  with_game(() => {
    text = last_of([fridge_trick, ["cat", "run purr claws"]])
    expect text.contains("I purr.\nI'm 64% sure that it's the fridge, and I stake 4 on it!")
    expect text.contains("You win 4 points.")
  })
}

test "the computer knows its own riddle when it's handed back" with scenarios {
  with_game(() => {
    text = last_of([["saw", "spine eat handle"]])
    expect text.contains("spine.\nThe saw, perhaps? I'm only 23% sure, so I'll wait.")
    expect text.contains("I eat.\nI'm 43% sure that it's the saw, and I stake 3 on it!")
    expect text.contains("I win 6 points.")
  })
}

test "a preview or a refused draft makes nothing familiar" with scenarios {
  with_game(() => {
    draft = each("try run purr freeze metal", "run purr freeze", "run purr teeth")
    comb: List<Text> = ["comb", "teeth spine tail pocket"]
    plain = last_of([comb, fridge_trick])
    expect last_of([["fridge", draft, "back"] + comb, ["fridge", draft, "run purr freeze metal"]])
      == plain
  })
}

test "a preview takes no notice of old riddles" with scenarios {
  with_game(() => {
    text = play_as_setter(one_round, ["saw", "try spine eat handle"])
    expect text.contains("after eat: baby, cat, dog, goldfish, parrot, houseplant and 1 more\n")
  })
}
