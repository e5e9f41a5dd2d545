expect page("comb 3") is none
expect page("") is none
expect page("help") is some(text) and text.contains("I remember every riddle")
expect page("help") is some(text) and text.contains("\"swap bulb purr\"")
expect page("about unicorn") is some(text) and text.starts_with("That isn't in the catalog.")
expect page("traits") is some(text) and text.starts_with("alive, arms, bark")
expect first_names([:cat, :dog, :egg], 2) == "cat, dog and 1 more"
expect first_names([:cat, :dog], 2) == "cat, dog"

// "key" is a thing, and "keys" is a trait.
expect page("about key") == about_thing(:key)
expect page("about keys") == about_trait(:keys)

expect page("about the pencil") == """
  Obviously true of the pencil:
    shrink: I get smaller.
    pocket: I fit in a pocket.
    point: I have a point.
    wood: There's wood in me.
  True of the pencil, at a stretch:
    heart: I have a heart (of graphite). Suggests baby, cat, dog, goldfish and 1 more.
    run: I run (across the page). Suggests baby, cat, dog.
    coat: I wear a coat or a jacket (of yellow paint). Suggests baby.
    collar: I have a collar (the band that holds its eraser). Suggests cat, dog, shirt.
  """

expect page("about goldfish") is some(text) and text.ends_with("""
  True of the goldfish, at a stretch:
    ears: I have ears (inside my head). Suggests baby, cat, dog, parrot.
    coat: I wear a coat or a jacket (of slime). Suggests baby.
  """)

expect page("about claws") == """
  "I have claws."
  Obviously true of: cat, dog, parrot
  True at a stretch of:
    bathtub: an old one stands on them
    hammer: they pull out nails
  """

test "every trait has a page that its name reaches" {
  for clue in Trait.all { expect page("about {clue.name}") == about_trait(clue) }
}

test "no thing or trait is named like a command, which would keep it from being played" {
  var names = Trait.all.map(clue => copy clue.name)
  for thing in Thing.all {
    names.extend([thing.name, thing.title].map(name => copy name))
    names.extend(thing.other_names.map(name => copy name))
  }

  for name in names {
    expect page(name) is none
    expect name is not "quit" | "back" | "try" | "swap" | "wait" | "give up"
  }
}
