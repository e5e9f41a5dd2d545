// Reading replies at any question: those that aren't moves, looking things up, and leaving.
import server/scenarios { run_command }
import ./helpers { after, every_question, one_round, play, with_game }

// Every key of a keyboard but the letters, so that no line of them can name a move.
const symbols = " !\"#$%&'()*+,-./0123456789:;<=>?@[\\]^_`\{|}~"

type Keystrokes = List<u8> where it.size <= 4

// Each question that a duel asked, with what was printed for its reply.
fn exchanges(replies: [Text]) -> List<Text> {
  text = play(one_round, replies)
  text.split_text("\n> ").map(exchange => copy exchange)[1..]
}

test "at any question, a line that's neither blank nor a move leaves the duel as it was" (
  drawn: List<Keystrokes>,
) with scenarios {
  var strays = symbols.chars.map(symbol => "{symbol}")
  for keys in drawn {
    strays.push(keys.map(key => "{Char(symbols[Int(key) % symbols.size])}").join(""))
  }

  strays.retain(line => not line.is_blank())

  moves = every_question
  with_game(() => {
    plain = exchanges(moves)
    expect plain.size == moves.size and plain[moves.size - 1].contains("The duel is a draw.")

    noisy = exchanges(moves.flat_map(move => copy strays + [move]))
    expect noisy.chunks(strays.size + 1).map(tries => copy tries[tries.size - 1]) == plain
  })
}

table Reply | text: Str {
  enter     | ""
  give_up   | "give up"
  thing     | "comb"
  bet       | "saw 5"
  bad_bet   | "dog -1"
  fair      | "teeth spine tail pocket"
  ambiguous | "teeth spine tail"
  trial     | "try teeth spine"
  clue      | "tail"
  swap      | "swap spine handle"
  bad_swap  | "swap tail \u{1b}[2J"
  back      | "back"
  page      | "about baby"
  list      | "traits"
  noise     | "\u{1b}[2J é 9"
}

test "any replies get plain lines that fit a terminal, and a clean exit" (
  replies: List<Reply>,
  seed: u8,
) with scenarios {
  with_game(() => {
    // The last line has no newline.
    run = run_command("--seed {seed}", input: replies.map(reply => reply.text).join("\n"))
    expect run.exit_code == 0 and run.stderr == ""
    expect run.stdout.lines().all(line => line.size < 80)
    expect not run.stdout.contains("\u{1b}")
  })
}

test "a last line with no newline is a reply like any other" with scenarios {
  with_game(() => {
    expect run_command(one_round, input: "saw 5").stdout == play(one_round, ["saw 5"])
  })
}

test "`help` ends with what can be typed at any question" with scenarios {
  with_game(() => {
    (options, journals) = each(
      ("", ""),
      (
        "--journal j",
        "\n  journal       to see our record, and the riddles that I remember"
          + "\n  resign        to end this duel as a loss",
      ),
    )
    expect after("\n> ", play(options, ["help"])).contains("""
      At any question, you can type:
        things        to list what a riddle can be about
        traits        to list what a clue can say
        about comb    to see what's true of a thing
        about teeth   to see what a trait is true of{journals}
        help          to read this again
        quit          to leave
      >
      """)
  })
}

test "the player can look in the catalog, in lines that fit a terminal" with scenarios {
  with_game(() => {
    text = play("", ["Things", "quit"])
    expect text.contains("baby, balloon, banana")
    expect text.lines().all(line => line.size < 80)
  })
}

test "quitting or the end of the input ends the game quietly" with scenarios {
  with_game(() => {
    expect play("", each<List<Text>>(["quit"], [])).ends_with("Goodbye.\n")
  })
}
