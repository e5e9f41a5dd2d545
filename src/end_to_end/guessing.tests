// The computer's riddle: its clues, and the player's waits, guesses and stakes.
import random
import server/scenarios
import /src/duel { Duel }
import ./helpers { asked_again, enters, one_round, play, with_game }

test "the computer's clues are shown in the order in which it composed them" with scenarios {
  with_game(() => {
    var sizes = Set<Int>()
    for seed in 0..12 {
      var rng = random.new(seed)
      clues = Duel(1).computer_trap(edit rng).riddle.clues
      text = play("--seed {seed}", enters(clues.size - 1))
      var expected = List<Text>()
      for at, clue in clues {
        expected.push("Clue {at + 1} of {clues.size} [{clue.name}]: {clue.entry().clue}")
      }

      expect text.lines().filter(line => line.starts_with("Clue ")).join("\n")
        == expected.join("\n")
      sizes.add(clues.size)
    }

    expect sizes == Set.of([3, 4, 5])
  })
}

test "`wait` shows the next clue" with scenarios {
  with_game(() => {
    text = play(each("--seed 1", "--seed 1 --journal j"), ["wait", "saw 5"])
    expect text.contains("Clue 2 of 3 [eat]") and text.contains("You win 10 points.")
  })
}

test "falling for the decoy costs the stake, and a mistyped guess costs nothing" with scenarios {
  with_game(() => {
    text = play(one_round, ["unicorn 5", "goldfish", "goldfish 6", "about spine", "goldfish 2"])
    expect text.contains("You fell for my decoy!\nI win 2 points.\nYou have 48, and I have 52.\n")
    expect not text.contains("Clue 2 of")
  })
}

test "a bet with no stake or too large a one, or a bare `about`, is told what's missing"
    with scenarios {
  with_game(() => {
    text = play("--seed 1", ["saw", "saw 6", "about", "saw 5"])
    question = "Pays 3 to 1. Name a thing and a stake (up to 5), or Enter to wait."
    responses: List<Text> = [
      `Put a stake after the name, as in "comb 1".`,
      "The stake has to be a whole number from 1 to 5.",
      `About what? Name a thing or a trait, as in "about comb".`,
    ]
    expect text.contains(asked_again(question, responses) + "\nRight! The answer is the saw.")
    expect text.contains("You win 15 points.")
  })
}

test "half a point isn't staked as five" with scenarios {
  with_game(() => {
    expect play(one_round, ["dog .5", "dog 1"]).contains("I win 1 point.")
  })
}

type Digit = Int where 0 <= it <= 9

// A number as a player might write it, such as 3, -2, 2.5, .5 or .05.
data Numeral { is_negative: Bool, whole: Digit?, decimals: List<Digit> }

fn Numeral.typed(self) -> Text {
  sign = if @is_negative { "-" } else { "" }
  whole = if @whole is some(digit) { "{digit}" } else { "" }
  point = if @decimals.is_empty() { "" } else { "." }
  "{sign}{whole}{point}{@decimals.map(digit => "{digit}").join("")}"
}

fn Numeral.stake(self) -> Int? {
  points = try @whole
  if not @is_negative and @decimals.is_empty() and 1 <= points <= 5 { points } else { none }
}

test "a wrong guess costs the whole number that was typed, and any other stake is refused" (
  numerals: List<Numeral>,
) with scenarios {
  with_game(() => {
    ending = each("", ".", "!")
    text = play(one_round, numerals.map(numeral => "dog {numeral.typed()}{ending}"))
    if numerals.filter_map(numeral => numeral.stake()).first() is some(stake) {
      expect text.contains("You have {50 - stake}, and I have {50 + stake}.")
    } else {
      expect not text.contains("The answer is")
    }
  })
}
