// How the player writes a riddle: a thing, and then clues until they're fair.
import ./lookup { about_thing }
import ./riddle { Refusal, Riddle, max_clues, min_clues }
import ./session { Session }
import ./talk { ask, say }
import ./taste { Taste }
import ./things { Thing }
import ./traits { Trait }
import ./wording

pub fn ask_for_riddle(session: Session) -> Riddle {
  loop {
    answer = Thing.named(ask("Pick a thing. I won't look.", session)) else {
      say(wording.not_a_thing)
      continue
    }

    say("\n{about_thing(answer)}\n")
    say("Put \"try\" before your clues to preview them, or type \"back\" to pick again.")
    if ask_for_clues(answer, session) is some(riddle) { return riddle }
  }
}

// Returns none if the player wants another thing.
fn ask_for_clues(answer: Thing, session: Session) -> Riddle? {
  claim if succeeds and result is some(riddle) { riddle.answer == answer }

  question = "Name {min_clues} to {max_clues} traits of the {answer.title}, misleading ones first."
  loop {
    reply = ask(question, session)
    if reply == "back" { return none }

    trial = reply.strip_prefix("try ")
    clues = parse_clues(trial else reply) catch unknown {
      say(wording.not_a_trait(answer, unknown))
      continue
    }

    riddle = Riddle(answer, clues) catch refusal {
      if trial is not none and refusal is :too_few | :also_fits(_) { say(preview(clues)) }
      say(wording.why_unfair(answer, clues, refusal))
      continue
    }

    if trial is none { return riddle }
    say("{preview(clues)}\nThat would be fair. To set it, type it without \"try\".")
  }
}

fn parse_clues(text: Str) -> List<Trait> {
  var clues = List<Trait>()
  for word in text.words() { clues.push(Trait.parse(word)) }
  clues
}

// Lists what fits after each clue, in the order that a stranger would suspect it.
fn preview(clues: [Trait]) -> Text {
  var lines = List<Text>()
  for at, clue in clues {
    suspects = Taste().suspects(clues[..at + 1]).map(suspect => suspect.thing)
    lines.push("  after {clue.name}: {wording.first_names(suspects, 6)}")
  }

  lines.join("\n")
}
