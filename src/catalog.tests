expect sense(:dog, :teeth) == :obvious
expect sense(:comb, :teeth) == :stretched
expect sense(:potato, :teeth) is none
expect excuse(:comb, :teeth) == "a row of them, for your hair"
expect excuse(:dog, :teeth) is none
expect things_that_fit([:teeth, :spine, :tail]) == [:cat, :comb, :dog]
expect things_that_fit([:run, :purr, :freeze]) == [:cat, :computer, :fridge]
expect things_that_fit([]).size == Thing.all.size

test "a trait is true of just the things that its entry lists, each listed once" {
  for clue in Trait.all {
    entry = clue.entry()
    for thing in Thing.all {
      obvious = entry.obvious.count(holder => holder == thing)
      stretched = entry.stretched.count(((holder, _)) => holder == thing)
      expect obvious == if sense(thing, clue) == :obvious { 1 } else { 0 }
      expect stretched == if sense(thing, clue) == :stretched { 1 } else { 0 }
    }
  }
}

// The player is given a clue's words, so two traits worded alike would make a fair riddle
// ambiguous.
expect Set.of(Trait.all.map(clue => clue.entry().clue)).size == Trait.all.size

test "every trait can mislead, since it has both an obvious and a stretched sense" {
  for clue in Trait.all {
    expect not clue.entry().obvious.is_empty() and not clue.entry().stretched.is_empty()
  }
}

test "every thing has enough traits for a riddle, and no other thing has them all" {
  for thing in Thing.all {
    expect traits_of(thing).size >= 3
    expect things_that_fit(traits_of(thing)) == [thing]
  }
}
