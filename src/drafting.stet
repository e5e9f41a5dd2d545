// How the player writes a riddle: a thing, and then clues until they're fair.
import printf
import ./catalog { is_true, traits_of }
import ./lookup { about_thing, explain, first_names }
import ./riddle { Refusal, Riddle, max_clues, min_clues }
import ./session { Session }
import ./talk { ask, say }
import ./taste { Taste }
import ./things { Thing }
import ./traits { Trait }

pub data UnknownTrait { word: Text }

pub fn ask_for_riddle(session: Session) -> Riddle {
  loop {
    answer = Thing.named(ask("Pick a thing. I won't look.", session)) else {
      say("Name a thing in the catalog. Type \"things\" to list them.")
      continue
    }

    say("\n{about_thing(answer)}\n")
    say("Put \"try\" before your clues to preview them, or type \"back\" to pick again.")
    if ask_for_clues(answer, session) is some(riddle) { return riddle }
  }
}

// Returns none if the player wants another thing.
fn ask_for_clues(answer: Thing, session: Session) -> Riddle? {
  claim if succeeds and result is some(riddle) { riddle.answer == answer }

  question = "Name {min_clues} to {max_clues} traits of the {answer.title}, misleading ones first."
  loop {
    reply = ask(question, session)
    if reply == "back" { return none }

    trial = reply.strip_prefix("try ")
    clues = parse_clues(trial else reply) catch unknown {
      say(explain_unknown(answer, unknown))
      continue
    }

    riddle = Riddle(answer, clues) catch refusal {
      if trial is not none and refusal is :too_few | :also_fits(_) { say(preview(clues)) }
      say(explain_refusal(answer, clues, refusal))
      continue
    }

    if trial is none { return riddle }
    say("{preview(clues)}\nThat would be fair. To set it, type it without \"try\".")
  }
}

fn parse_clues(text: Str) -> List<Trait> {
  var clues = List<Trait>()
  for word in text.words() { clues.push(parse_clue(word)) }
  clues
}

pub fn parse_clue(word: Str) -> Trait { Trait.named(word) else fail UnknownTrait { word } }

// Lists what fits after each clue, in the order that a stranger would suspect it.
fn preview(clues: [Trait]) -> Text {
  var lines = List<Text>()
  for at, clue in clues {
    suspects = Taste().suspects(clues[..at + 1]).map(suspect => suspect.thing)
    lines.push("  after {clue.name}: {first_names(suspects, 6)}")
  }

  lines.join("\n")
}

pub fn explain_unknown(answer: Thing, unknown: UnknownTrait) -> Text {
  word = printf.replace_control_chars(unknown.word)
  "\"{word}\" isn't a trait. Type \"about {answer.name}\" to see its traits."
}

pub fn explain_refusal(answer: Thing, clues: [Trait], refusal: Refusal) -> Text {
  match refusal {
    :untrue(clue) => "Refused: \"{clue.entry().clue}\" isn't true of the {answer.title}."
    :repeated(clue) => "Refused: \"{clue.entry().clue}\" is there more than once."
    :too_few => "Refused: a riddle needs at least {min_clues} clues."
    :too_many => "Refused: a riddle has at most {max_clues} clues."
    :also_fits(rival) => {
      var text = "Refused: that also fits the {rival.title}."
      for clue in clues { text += "\n  {explain(rival, clue)}" }

      differences = traits_of(answer).filter(clue => not is_true(rival, clue))
      "{text}\nThese would rule it out: {differences.map(clue => clue.name).join(", ")}"
    }
  }
}
