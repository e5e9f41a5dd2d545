import random
import system { FakeStdin, FakeStdout }
import ./riddle { Riddle }
import ./samples { duel_with }
import ./stakes { Points }

with Stdin = FakeStdin.new(""), Stdout = FakeStdout.new()

expect parse_guess("", false, 5) is none
expect parse_guess("wait", false, 5) is none
expect parse_guess("comb 3", false, 5) == Guess { thing: :comb, stake: 3 }
expect parse_guess("a washing machine 5", false, 5) == Guess { thing: :washer, stake: 5 }
expect parse_guess("comb", false, 5) fails :no_stake
expect parse_guess("unicorn 3", false, 5) fails :unknown_thing
expect parse_guess("comb 3", false, 2) fails :stake_out_of_range

test "a stake has to be a number in range" {
  stake = each("0", "6", "-1", "all", "99999999999999999999")
  expect parse_guess("comb {stake}", false, 5) fails :stake_out_of_range
}

// After the last clue, there's no waiting and no need for a stake.
expect parse_guess("", true, 1) fails :unknown_thing
expect parse_guess("comb", true, 1) == Guess { thing: :comb, stake: 1 }
expect parse_guess("give up", true, 1) == Guess { thing: none, stake: 1 }

// Plays the computer's riddle with these replies, and returns what's printed, on one line.
fn play_turn(edit duel: Duel, seed: Int, replies: Str) -> Text {
  var session = Session(duel, random.new(seed))
  earlier = Console.print.calls.size
  Stdin.input = copy replies.bytes
  play(edit session)
  duel = session.rivalry.duel
  Console.print.calls[earlier..].map(call => call.args.t).join(" ")
}

// The riddle that `play_turn` will set.
fn coming_riddle(duel: Duel, seed: Int) -> Riddle {
  var rng = random.new(seed)
  duel.computer_trap(edit rng).riddle
}

test "the question says so when the computer can't pay the largest stake in full" {
  (points, offer, payment) = each(
    (1, "Pays 4 to 1, but I have only 1 point.", "You win 1 point."),
    (5, "Pays 4 to 1, but I have only 5 points.", "You win 5 points."),
    (19, "Pays 4 to 1, but I have only 19 points.", "You win 19 points."),
    (20, "Pays 4 to 1.", "You win 20 points."),
  )
  var duel = duel_with(:computer, points), seed = 0
  while coming_riddle(duel, seed).clues.size != 4 { seed += 1 }

  text = play_turn(edit duel, seed, "{coming_riddle(duel, seed).answer.name} 5\n")
  expect text.contains("> {offer} Name a thing and a stake (up to 5), or Enter to wait.")
  expect text.ends_with(payment)
}

fn number_after(text: Str, words: Str) -> Int? {
  (_, rest) = text.cut_text(words)
  (try (try rest).split_in(ascii_set(" )")).first()).to_int()
}

test "at any score, a right answer wins just what the question led the player to expect" (
  points: Points,
  seed: Int,
) {
  if points is 0 | 100 { return }  // The duel is over.

  start = duel_with(:computer, points)
  riddle = coming_riddle(start, seed)
  waits = each(0..riddle.clues.size - 1)
  stake = min(5, 100 - points)
  var duel = start
  text = play_turn(edit duel, seed, "\n".repeat(waits) + "{riddle.answer.name} {stake}\n")
  won = points - duel.score.of(:computer)

  question = text.split_text("> ").last() else panic("nothing was asked")
  prize = stake * (number_after(question, "Pays ") else panic("no odds in: {question}"))
  expect number_after(question, "(up to ") == stake
  if number_after(question, "but I have only ") is some(admitted) {
    expect won == admitted and admitted < prize
  } else {
    expect won == prize
  }
}
