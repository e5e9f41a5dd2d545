import bytes { Bytes }
import codec
import random { Rng }
import system { FakeDisk }
import ./duel { Duel, Guess }
import ./riddle { Riddle }
import ./rivalry { Progress }
import ./samples { duel_with, fridge, revealed }

with Fs, Disk, FileInfo, FileControl = FakeDisk.new()

// The computer is about to set the saw, which has three clues.
fn computers_turn() -> Rivalry { Rivalry(Duel(4), random.new(1)) }

fn players_turn() -> Rivalry {
  var rivalry = computers_turn()
  round = revealed(Riddle(:saw, [:spine, :eat, :handle]), 1)
  _ = rivalry.finish(round, Guess { thing: :cat, stake: 5 }, random.new(2))
  rivalry
}

fn after(take rivalry: Rivalry, progress: Progress) -> Rivalry {
  rivalry.advance(progress)
  rivalry
}

fn mid_riddle() -> Rivalry {
  after(players_turn(), :set(fridge, [:run], has_swapped: false))
}

fn after_swap() -> Rivalry {
  var rivalry = mid_riddle(), round = revealed(fridge, 1)
  rivalry.swap(edit round, :purr, :glass)
  rivalry
}

fn holds(path: Path, rivalry: Rivalry) -> Bool {
  open(path).1 is some(found) and encode(found) == encode(rivalry)
}

// A file with this body, and a checksum to match.
fn forged(body: [u8]) -> List<u8> { concat([heading, body, crc.crc32(0, body).le_bytes()]) }

test "a missing or empty file holds no rivalry, and then holds what's saved" {
  if each(false, true) { Fs.files["j"] = [] }

  (opened, nothing) = open("j")
  expect nothing is none

  var journal = opened
  for rivalry in [after(computers_turn(), :waited(2)), players_turn(), mid_riddle(), after_swap()] {
    journal.save(rivalry)
    expect holds("j", rivalry)
  }
}

test "a save doesn't overwrite another run's" {
  var first = open("j").0, second = open("j").0
  first.save(players_turn())
  expect second.save(computers_turn()) fails Unusable { problem: :changed, .. }
  expect holds("j", players_turn())
}

test "a journal is refused if it's cut short, added to, or has any bit changed" {
  whole = encode(mid_riddle())
  expect decode(concat([whole, "\n"])) fails :damaged
  for at in 0..whole.size {
    problem: Problem = if at < heading.size { :not_a_journal } else { :damaged }
    expect decode(whole[..at]) fails found and found == problem
    for bit in 0..8 {
      var changed = copy whole
      changed[at] ^= u8(1 << bit)
      expect decode(changed) fails found and found == problem
    }
  }
}

test "a journal is refused if its moves couldn't have been made" {
  rivalry = each(
    after(computers_turn(), :waited(3)),
    after(computers_turn(), :set(fridge, [], has_swapped: false)),
    after(players_turn(), :waited(1)),
    after(players_turn(), :set(fridge, [:teeth], has_swapped: false)),
    after(players_turn(), :set(fridge, [:run, :run], has_swapped: false)),
    // The computer would have guessed.
    after(players_turn(), :set(fridge, [:run, :purr], has_swapped: false)),
  )
  expect decode(encode(rivalry)) fails :damaged
}

test "a journal is refused if its riddle isn't fair, even with a good checksum" {
  body = bytes.encode(mid_riddle())
  expect decode(forged(body)).progress == :set(fridge, [:run], has_swapped: false)

  // In place of "metal", these are false, repeated and ambiguous.
  clue = each("teeth", "purr", "light")
  unfair =
    body.replace(bytes.number_of_name("metal").le_bytes(), bytes.number_of_name(clue).le_bytes())
  expect decode(forged(unfair)) fails :damaged
}

test "a journal from before there were swaps still opens, with its riddle's swap unused" {
  written = "RmFpciBidXQgTWlzbGVhZGluZyBSaWRkbGVzOiBhIGpvdXJuYWwKhaINToVUqVqrQL1kH9RAlir1yBt6H0mb"
    + "gO9ZlkznH/4hTSm2rDzHHwfHhUa3YZc9wiTBYsCGuWTAB2TAO4rAZTfAinlhwAdkYIk7P7pCMFshgO2A8IaWrlzo"
    + "3umBCwRggiSAyfgYMRgzYcB2QwEEwCSAgfy+Y2LAdkPA5AxiwHZDwEtJYsB2Q8Cs5aEEqj3whl+dFsAgwMn4wHZD"
    + "Y8DkDMBLScCs5YELBGAAqgCBxA=="
  rivalry = decode(codec.from_base64(written) else panic("it isn't base64"))
  expect rivalry.progress
    == :set(Riddle(:fridge, [:run, :bulb, :freeze, :metal]), [:run], has_swapped: false)
  expect rivalry.duel.score.of(:you) == 49
}

// This has the fields of a Rivalry at version 1, but none of its rules.
data OldRivalry is Bytes {
  duel: Duel,
  rng: Rng,
  progress: Progress,
  has_swapped: Bool,
  is_resigned: Bool,
}

test "an older journal is refused if its unfinished duel has a swap and no riddle to go with it" {
  (progress, has_swapped) = (each<Progress>(:no_moves, :waited(1)), each(false, true))
  (duel, is_resigned) = each((Duel(4), false), (Duel(4), true), (duel_with(:you, 0), false))
  old_rivalry = OldRivalry { duel, rng: random.new(1), progress, has_swapped, is_resigned }
  contents = forged(bytes.encode(old_rivalry))
  if has_swapped and not is_resigned and not duel.is_over() {
    expect decode(contents) fails :damaged
  } else {
    expect decode(contents).progress == progress
    expect decode(contents).is_between_duels() == (is_resigned or duel.is_over())
  }
}
