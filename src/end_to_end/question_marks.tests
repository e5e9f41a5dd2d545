// A reply with a "?" in it is never acted on, though it may look something up.
import server/scenarios { read_file_bytes, remove_file }
import ./helpers {
  asked_again, every_question, journal_page, no_duels, one_round, play, play_as_setter, with_game,
  with_journal,
}

const not_a_move = `I don't act on a question. Type it without "?", or type "help".`

// What's printed for a question, when so many replies to it have a "?".
fn turned_away(count: Size, question: Str) -> Text {
  asked_again(question, List.filled(count, not_a_move))
}

test "a question mark doesn't pass up a chance to guess" with scenarios {
  with_game(() => {
    expect play(one_round, ["?", "saw 5"]).contains("You win 15 points.")
  })
}

test "a question mark doesn't reveal the setter's clue" with scenarios {
  with_game(() => {
    expect not play_as_setter(one_round, ["fridge", "metal run purr freeze", "?"])
      .contains("Clue 1")
  })
}

test "a question isn't a guess or a wait, but can look something up" with scenarios {
  with_game(() => {
    asked: List<Text> = ["give up?", "wait?", "saw 5?", "saw? 5"]
    question = "Pays 3 to 1. Name a thing and a stake (up to 5), or Enter to wait."
    text = play(each("--seed 1", "--seed 1 --journal j"), asked + ["about comb?", "Saw 5!"])
    expect text.contains(turned_away(asked.size, question) + "Obviously true of the comb:\n")
    expect text.contains("You win 15 points.")
  })
}

test "a question doesn't set a riddle, reveal a clue or swap one" with scenarios {
  with_game(() => {
    clues = "run purr freeze metal"
    replies: List<Text> = [
      "give up",
      "fridge",
      "{clues}?",
      clues,
      "purr?",
      "swap run open?",
      "",
      "",
    ]
    text = with_journal(one_round, replies)
    naming = "Name 3 to 5 traits of the fridge, misleading ones first."
    revealing = "Reveal which: run, purr, freeze, metal? Enter takes the first."
    expect text.contains(
      turned_away(1, naming) + "That's a fair riddle.\n" + turned_away(2, revealing)
    )
    expect text.ends_with("You win the duel, 53 to 47. Well misled!\n")
  })
}

test "asking about `resign` doesn't lose the duel, but saying it does" with scenarios {
  with_game(() => {
    _ = with_journal("--seed 1", ["saw 5"])
    saved = read_file_bytes("j")
    asked: List<Text> = ["resign?", "Resign?!", `"resign?"`, "quit?", "fridge?", "?"]
    question = "Pick a thing. I won't look."
    expect with_journal("", asked + ["journal?"]).ends_with(
      turned_away(asked.size, question)
        + "{no_duels}\nMy saw: spine eat handle (+15)\n> {question}\nGoodbye.\n"
    )
    expect read_file_bytes("j") == saved

    expect with_journal("", ["resign"]).ends_with("You resign, so I win the duel.\n")
    expect journal_page()[0] == "Duels: you have won 0, lost 1 and drawn 0."
  })
}

// Each of these does something at one question or more, unless it has a "?".
const commands: List<Text> = [
  "", "wait", "give up", "saw", "saw 5", "cat", "eat head purr", "try eat head purr", "back",
  "head", "purr", "swap purr climb", "resign", "quit",
]

const looks: List<Text> = [
  "help", "things", "traits", "about", "about comb", "about teeth", "journal",
]

// Returns a line for each place in each of these replies where a "?" could go.
fn with_question_marks(replies: [Text]) -> List<Text> {
  replies.flat_map(reply => List.filled_by(reply.size + 1, at => "{reply[..at]}?{reply[at..]}"))
}

test "at any question, a reply with a `?` anywhere in it changes nothing" (drawn: List<Text>)
    with scenarios {
  strays = drawn.map(text => "{text.replace("\n", " ")}?")
  asked = with_question_marks(commands)
    + strays.filter(line => not looks.any(look => line.lower_ascii().contains(look)))
  with_game(() => {
    before = every_question[..each(0..every_question.size)]
    plain = with_journal(one_round, before).trim_suffix("Goodbye.\n")
    saved = read_file_bytes("j")
    question = plain.lines().last() else panic("nothing was asked")

    remove_file("j")
    text = with_journal(one_round, copy before + asked)
    expect text == plain + "{not_a_move}\n{question}\n".repeat(asked.size) + "Goodbye.\n"
    expect read_file_bytes("j") == saved
  })
}

test "a `?` doesn't get in the way of looking something up" with scenarios {
  with_game(() => {
    look = looks[each(0..looks.size)]
    asked = each("{look}?", "? {look}", "{look.replace(" ", "?")}?!")
    expect play(one_round, [asked]) == play(one_round, [if look == "journal" { "?" } else { look }])
    _ = with_journal("--seed 1", [])
    expect with_journal("", [asked]) == with_journal("", [look])
  })
}
