import random
import ./catalog { traits_of }
import ./samples { is_listed }

expect Riddle(:comb, [:teeth, :spine, :tail, :pocket]).answer == :comb
expect Riddle(:goldfish, [:ears, :coat, :scales]).answer == :goldfish
expect Riddle(:comb, [:teeth, :spine, :tail]) fails :also_fits(:cat)
expect Riddle(:comb, [:teeth, :purr, :pocket]) fails :untrue(:purr)
expect Riddle(:comb, [:tail, :pocket, :tail]) fails :repeated(:tail)
expect Riddle(:comb, [:tail, :teeth]) fails :too_few
expect Riddle(:comb, []) fails :too_few
expect Riddle(:comb, [:teeth, :spine, :tail, :pocket, :point, :handle]) fails :too_many

// A stretched sense makes a riddle ambiguous just as an obvious one does.
expect Riddle(:fridge, [:run, :purr, :freeze]) fails :also_fits(:cat)

test "three true clues are accepted just when the entries list one thing under them all" (
  answer: Thing,
  seed: Int,
) {
  var rng = random.new(seed)
  clues = rng.sample(traits_of(answer), 3)
  rivals = Thing.all.filter(other => other != answer and clues.all(clue => is_listed(other, clue)))
  if rivals.is_empty() {
    expect Riddle(answer, clues).clues == clues
  } else {
    expect Riddle(answer, clues) fails :also_fits(rival) and rivals.has(rival)
  }
}
