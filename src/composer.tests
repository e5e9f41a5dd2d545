import ./catalog { Sense }
import ./samples { comb }

fn suspicious_reader() -> Taste {
  var reader = Taste()
  reader.learn(:comb, [:teeth, :spine, :tail])
  reader
}

fn count_in_sense(thing: Thing, clues: [Trait], wanted: Sense) -> Int {
  clues.count(clue => sense(thing, clue) == wanted)
}

// This is `misleads` in a form that a test can run.
fn Trap.tempts_throughout(self, reader: Taste) -> Bool {
  for count in 1..@riddle.clues.size {
    if not tempts(reader, @riddle.clues[..count], @decoy, @riddle.answer) { return false }
  }

  true
}

test "a trap only misleads if its decoy leads from the first clue to the last but one" {
  expect Trap { riddle: comb, decoy: :dog }.tempts_throughout(Taste())
  expect not Trap { riddle: comb, decoy: each(:comb, :baby, :saw) }.tempts_throughout(Taste())
  expect not Trap { riddle: comb, decoy: :dog }.tempts_throughout(suspicious_reader())

  early_giveaway = Riddle(:comb, [:pocket, :teeth, :spine, :tail])
  expect not Trap { riddle: early_giveaway, decoy: :dog }.tempts_throughout(Taste())
}

test "the decoy has more of the early clues in the sense that the reader expects" (
  reader: Taste,
  seed: Int,
) {
  var rng = random.new(seed)
  trap = compose(rng.sample(Thing.all, Thing.all.size), reader, edit rng) else panic("no riddle")
  expected: Sense = if reader.likes_tricks() { :stretched } else { :obvious }
  lures = trap.riddle.lures()
  expect things_that_fit(lures).has(trap.decoy)
  expect things_that_fit(trap.riddle.clues) == [trap.riddle.answer]
  expect count_in_sense(trap.decoy, lures, expected)
    > count_in_sense(trap.riddle.answer, lures, expected)
}

test "every thing can be disguised, for a trusting reader and for a suspicious one" {
  reader = each(Taste(), suspicious_reader())
  var rng = random.new(each(0..5))
  for answer in Thing.all {
    expect compose([answer], reader, edit rng)?.riddle.answer == answer
  }
}

test "with no answer to choose from, there's no riddle" {
  var rng = random.new(0)
  expect compose([], Taste(), edit rng) is none
}
