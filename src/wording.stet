// Wording that several parts of the game share: clues, lists of things, and why a reply won't do.
import printf
import ./catalog { excuse, is_true, traits_of }
import ./riddle { Refusal, max_clues, min_clues }
import ./things { Thing }
import ./traits { Trait, UnknownTrait }

// Words the clue, with the thing's excuse if it needs one.
pub fn excused_clue(thing: Thing, clue: Trait) -> Text {
  wording = clue.entry().clue
  why = excuse(thing, clue) else return wording
  "{wording.trim_suffix(".")} ({why})."
}

pub fn names(things: [Thing]) -> Text { things.map(thing => thing.name).join(", ") }

pub fn first_names(things: [Thing], count: Size) -> Text {
  listed = names(things.first_items(count))
  if things.size > count { "{listed} and {things.size - count} more" } else { listed }
}

pub const not_a_thing = `Name a thing in the catalog. Type "things" to list them.`

pub fn not_a_trait(answer: Thing, unknown: UnknownTrait) -> Text {
  word = printf.replace_control_chars(unknown.word)
  "\"{word}\" isn't a trait. Type \"about {answer.name}\" to see its traits."
}

// Says why these clues make no fair riddle about the answer.
pub fn why_unfair(answer: Thing, clues: [Trait], refusal: Refusal) -> Text {
  match refusal {
    :untrue(clue) => "Refused: \"{clue.entry().clue}\" isn't true of the {answer.title}."
    :repeated(clue) => "Refused: \"{clue.entry().clue}\" is there more than once."
    :too_few => "Refused: a riddle needs at least {min_clues} clues."
    :too_many => "Refused: a riddle has at most {max_clues} clues."
    :also_fits(rival) => {
      var text = "Refused: that also fits the {rival.title}."
      for clue in clues { text += "\n  {excused_clue(rival, clue)}" }

      differences = traits_of(answer).filter(clue => not is_true(rival, clue))
      "{text}\nThese would rule it out: {differences.map(clue => clue.name).join(", ")}"
    }
  }
}
