// The pages that the player can read at any question: the rules, the catalog and the journal.
import ./catalog { excuse, sense, traits_of }
import ./commands { Page }
import ./duel { carried_riddles }
import ./narration
import ./riddle { max_clues, min_clues }
import ./session { Session }
import ./stakes { max_stake }
import ./things { Thing }
import ./traits { Trait }
import ./wording { excused_clue, first_names, names }

pub fn page(wanted: Page, session: Session) -> Text {
  match wanted {
    :things => names(Thing.all)
    :traits => Trait.all.map(clue => clue.name).sorted().join(", ")
    :about(none) => "About what? Name a thing or a trait, as in \"about comb\"."
    :about(some(words)) => about(words)
    :journal => narration.journal(session.rivalry.winners, session.rivalry.duel.past_riddles)
    :help => rules(session.has_journal())
  }
}

pub fn rules(has_journal: Bool) -> Text {
  memory = " I also remember your taste, and the last {carried_riddles} riddles of earlier duels."
  [
    "We take turns to set riddles about household things. A riddle has {min_clues} to {max_clues} "
      + "clues. Each is true, if only in a stretched sense, as a comb has teeth, and together "
      + "they fit just one thing in the catalog.",
    "",
    "The guesser gets one answer, after any clue, and stakes 1 to {max_stake} points on it. If "
      + "it's wrong, the setter takes the stake. If it's right, it wins the stake, and as much "
      + "again for each clue that's still hidden. After the last clue there's nothing to win, and "
      + "a miss costs 1.",
    "",
    "Once in each riddle of yours, when I ask you to reveal a clue, you can swap a hidden one for "
      + "another, as in \"swap bulb purr\". It's free, and I won't hear of it, but the riddle has "
      + "to stay fair.",
    "",
    "I remember every riddle in this duel, yours and mine, so old clues make me suspect their old "
      + "answer.{if has_journal { memory } else { "" }}",
    "",
    commands.listing(has_journal),
  ].join("\n")
}

fn about(words: Str) -> Text {
  if Thing.named(words) is some(thing) { return about_thing(thing) }
  if Trait.named(words) is some(clue) { return about_trait(clue) }
  "That isn't in the catalog. Type \"things\" or \"traits\" to see what is."
}

// Shows what each stretched trait would suggest instead, which is how a setter finds a decoy.
pub fn about_thing(thing: Thing) -> Text {
  var obvious = "", stretched = ""
  for clue in traits_of(thing) {
    line = "\n  {clue.name}: {excused_clue(thing, clue)}"
    if sense(thing, clue) == :obvious {
      obvious += line
    } else {
      stretched += "{line} Suggests {first_names(clue.entry().obvious, 4)}."
    }
  }

  [
    if obvious.is_empty() { "" } else { "Obviously true of the {thing.title}:{obvious}" },
    if stretched.is_empty() { "" } else { "True of the {thing.title}, at a stretch:{stretched}" },
  ]
    .filter(part => not part.is_empty())
    .join("\n")
}

fn about_trait(clue: Trait) -> Text {
  entry = clue.entry()
  var text = "\"{entry.clue}\"\nObviously true of: {names(entry.obvious)}\nTrue at a stretch of:"
  for (thing, why) in entry.stretched { text += "\n  {thing.name}: {why}" }
  text
}
