import random
import ./duel { Duel }

// The page that this reply gets, in a duel with no journal.
fn page_for(reply: Str) -> Text {
  some(:look(wanted)) = commands.parse(reply, false) else panic("'{reply}' asks for no page")
  page(wanted, Session(Duel(1), random.new(0)))
}

expect page_for("help").contains("I remember every riddle")
expect page_for("help").contains("\"swap bulb purr\"")
expect page_for("about unicorn").starts_with("That isn't in the catalog.")
expect page_for("traits").starts_with("alive, arms, bark")

// "key" is a thing, and "keys" is a trait.
expect page_for("about key") == about_thing(:key)
expect page_for("about keys") == about_trait(:keys)

expect page_for("about the pencil") == """
  Obviously true of the pencil:
    shrink: I get smaller.
    pocket: I fit in a pocket.
    point: I have a point.
    wood: There's wood in me.
  True of the pencil, at a stretch:
    heart: I have a heart (of graphite). Suggests baby, cat, dog, goldfish and 1 more.
    run: I run (across the page). Suggests baby, cat, dog.
    coat: I wear a coat or a jacket (of yellow paint). Suggests baby.
    collar: I have a collar (the band that holds its eraser). Suggests cat, dog, shirt.
  """

expect page_for("about goldfish").ends_with("""
  True of the goldfish, at a stretch:
    ears: I have ears (inside my head). Suggests baby, cat, dog, parrot.
    coat: I wear a coat or a jacket (of slime). Suggests baby.
  """)

expect page_for("about claws") == """
  "I have claws."
  Obviously true of: cat, dog, parrot
  True at a stretch of:
    bathtub: an old one stands on them
    hammer: they pull out nails
  """

test "every trait has a page that its name reaches" {
  for clue in Trait.all { expect page_for("about {clue.name}") == about_trait(clue) }
}
