// The household things that a riddle can be about. A player names one by its case, its title or one
// of its other names.

pub table Thing | title: Str        | other_names: [Str] {
  baby          | "baby"            | []
  balloon       | "balloon"         | []
  banana        | "banana"          | []
  bathtub       | "bathtub"         | ["bath", "tub"]
  bed           | "bed"             | []
  book          | "book"            | []
  bottle        | "bottle"          | []
  broom         | "broom"           | []
  calendar      | "calendar"        | []
  candle        | "candle"          | []
  cards         | "deck of cards"   | ["deck"]
  cat           | "cat"             | []
  chair         | "chair"           | []
  clock         | "clock"           | []
  coin          | "coin"            | []
  comb          | "comb"            | []
  computer      | "computer"        | ["laptop"]
  dog           | "dog"             | []
  door          | "door"            | []
  egg           | "egg"             | []
  fireplace     | "fireplace"       | ["fire"]
  fork          | "fork"            | []
  fridge        | "fridge"          | ["refrigerator"]
  glove         | "glove"           | []
  goldfish      | "goldfish"        | ["fish"]
  guitar        | "guitar"          | []
  hammer        | "hammer"          | []
  houseplant    | "houseplant"      | ["plant"]
  jug           | "jug"             | ["pitcher"]
  kettle        | "kettle"          | []
  key           | "key"             | []
  knife         | "knife"           | []
  lamp          | "lamp"            | []
  loaf          | "loaf of bread"   | ["bread"]
  map           | "map"             | []
  mirror        | "mirror"          | []
  needle        | "needle"          | []
  newspaper     | "newspaper"       | []
  onion         | "onion"           | []
  oven          | "oven"            | []
  parrot        | "parrot"          | []
  pencil        | "pencil"          | []
  phone         | "phone"           | ["telephone"]
  piano         | "piano"           | []
  potato        | "potato"          | []
  saw           | "saw"             | []
  shirt         | "shirt"           | []
  shoe          | "shoe"            | []
  sponge        | "sponge"          | []
  stairs        | "staircase"       | []
  table         | "table"           | []
  tap           | "tap"             | ["faucet"]
  television    | "television"      | ["tv"]
  towel         | "towel"           | []
  umbrella      | "umbrella"        | []
  washer        | "washing machine" | []
  window        | "window"          | []
  zipper        | "zipper"          | ["zip"]
}

// Finds the thing that some lower-case words name, with or without an article.
pub fn Thing.named(words: Str) -> Thing? {
  name = words.strip_prefix("the ") else words.strip_prefix("an ") else words.trim_prefix("a ")
  Thing.all.first_where(thing => {
    thing.name == name or thing.title == name or thing.other_names.any(other => other == name)
  })
}

expect Thing.named("comb") == :comb
expect Thing.named("an egg") == :egg
expect Thing.named("the washing machine") == :washer
expect Thing.named("a faucet") == :tap
expect Thing.named("unicorn") is none
expect Thing.named("") is none

test "no two things share a name" {
  for thing in Thing.all {
    expect Thing.named(thing.name) == thing
    expect Thing.named(thing.title) == thing
    for name in thing.other_names { expect Thing.named(name) == thing }
  }
}
