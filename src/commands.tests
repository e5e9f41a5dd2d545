import ./things { Thing }
import ./traits { Trait }

expect parse("comb 3", true) is none
expect parse("", true) is none
expect parse("quit now", true) is none
expect parse("resign", true) == :resign
expect parse("resign", false) is none
expect parse("about the deck of cards", false) == :look(:about("the deck of cards"))

test "no thing or trait is named like a command, which would keep it from being played" {
  var names = Trait.all.map(clue => copy clue.name)
  for thing in Thing.all {
    names.extend([thing.name, thing.title].map(name => copy name))
    names.extend(thing.other_names.map(name => copy name))
  }

  for name in names {
    expect parse(name, true) is none
    expect name is not "back" | "try" | "swap" | "wait" | "give up"
  }
}
