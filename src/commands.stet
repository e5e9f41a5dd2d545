// What the player can type at any question, and how `help` lists it.

// Looking at a page isn't a move, so the question is asked again.
pub type Page = things | traits | about(words: Str?) | journal | help
pub type Command = look(Page) | resign | quit

// Returns none if the reply is for the question to make sense of.
pub fn parse(reply: Str, has_journal: Bool) -> Command? {
  match reply.cut(' ') {
    ("things", none) => :look(:things)
    ("traits", none) => :look(:traits)
    ("about", words) => :look(:about(words))
    ("journal", none) if has_journal => :look(:journal)
    ("resign", none) if has_journal => :resign
    ("help", none) => :look(:help)
    ("quit", none) => :quit
    else => none
  }
}

const examples: List<(Text, Text)> = [
  ("things", "to list what a riddle can be about"),
  ("traits", "to list what a clue can say"),
  ("about comb", "to see what's true of a thing"),
  ("about teeth", "to see what a trait is true of"),
  ("journal", "to see our record, and the riddles that I remember"),
  ("resign", "to end this duel as a loss"),
  ("help", "to read this again"),
  ("quit", "to leave"),
]

// Lists the examples that this run would understand.
pub fn listing(has_journal: Bool) -> Text {
  var text = "At any question, you can type:"
  for (example, purpose) in examples {
    if parse(example, has_journal) is not none { text += "\n  {example.pad_end(14)}{purpose}" }
  }

  text
}
