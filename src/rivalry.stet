// All that lasts from one run to the next: who won each duel, and where the latest one stands.
import bytes { Bytes }
import random { Rng }
import ./duel { Duel, Guess, Outcome, RoundCount }
import ./riddle { Riddle }
import ./round { Round }
import ./stakes { Side }
import ./traits { Trait }

// The player's moves in the turn that's under way.
pub type Progress =
  | no_moves
  | waited(times: Size)  // for another clue of the computer's riddle
  | set(riddle: Riddle, shown: List<Trait>, has_swapped: Bool)  // a riddle, and revealed some clues

pub fn Progress.has_swapped(self) -> Bool { self is :set(_, _, true) }

// The duel and the generator are as the turn found them. So a turn that's resumed draws the same
// riddle or the same luck again, and then repeats the player's moves.
pub type Rivalry {
  pub readonly winners: List<Side?> = [],  // One for each duel that's over. A draw has none.
  pub readonly duel: Duel,
  pub readonly rng: Rng,
  pub readonly progress: Progress = :no_moves,
  is_resigned: Bool = false,
}

pub Rivalry is Bytes {
  is_saved = true
  version = 2

  fn upgrade(take old: RivalryV1) -> Rivalry {
    progress: Progress = match take old.progress {
      :no_moves => :no_moves
      :waited(times) => :waited(times)
      :set(riddle, shown) => :set(riddle, shown, old.has_swapped)
    }

    Rivalry {
      winners: old.winners,
      duel: old.duel,
      rng: old.rng,
      progress,
      is_resigned: old.is_resigned,
    }
  }
}

pub fn Rivalry.new(take duel: Duel, rng: Rng) -> Rivalry { Rivalry { duel, rng } }

pub fn Rivalry.is_between_duels(self) -> Bool { @is_resigned or @duel.is_over() }

// Says whether a rivalry that was read from a file can carry on: its moves have to be ones that
// the turn allows, and must leave the player at a question.
pub fn Rivalry.is_playable(self) -> Bool {
  if @is_between_duels() { return true }
  if not (1 <= @duel.round_number <= @duel.past_riddles.size / 2 + 1) { return false }

  match @progress {
    :no_moves => true
    :waited(times) => {
      var rng = @rng
      @duel.setter is :computer and times < @duel.computer_trap(edit rng).riddle.clues.size
    }
    :set(riddle, shown, _) => @duel.setter is :you and waits_through(@duel, riddle, shown)
  }
}

// Luck only picks among equal favorites, so it has no say in whether the computer waits.
fn waits_through(duel: Duel, riddle: Riddle, clues: [Trait]) -> Bool {
  var round = Round(riddle)
  for clue in clues {
    _ = round.reveal_at(round.hidden.find(clue) else return false)
    if duel.computer_hunch(round, luck: 0).stake is not none { return false }
  }

  true
}

pub fn Rivalry.rematch(self, rounds: RoundCount, rng: Rng) -> Rivalry {
  require @is_between_duels()

  claim result.winners == @winners and identical(result.duel, @duel.rematch(rounds))
  claim result.progress is :no_moves and not result.is_between_duels()

  Rivalry { winners: @winners, duel: @duel.rematch(rounds), rng }
}

pub fn Rivalry.advance(edit self, take progress: Progress) {
  // Only `swap` uses up a riddle's swap, and no move gives it back.
  proved require progress.has_swapped() == @progress.has_swapped()

  claim identical(self, Rivalry { ..old self, progress: old progress })

  @progress = progress
}

// Swaps a hidden clue of the player's riddle. A resumed turn finds the new clue in the riddle, as
// if it had been there from the start.
pub fn Rivalry.swap(edit self, edit round: Round, outgoing: Trait, incoming: Trait) {
  proved require not @progress.has_swapped()

  claim identical(@duel, old @duel)
  claim if succeeds {
    @progress == :set(round.riddle, round.shown, has_swapped: true)
  }

  claim if fails { identical(self, old self) and identical(round, old round) }

  round.swap(outgoing, incoming)
  @progress = :set(round.riddle, round.shown, has_swapped: true)
}

// Ends the turn with this guess. `rng` is the generator as the turn left it.
pub fn Rivalry.finish(edit self, round: Round, guess: Guess, rng: Rng) -> Outcome {
  require not @is_between_duels()

  // A duel is counted once, as it ends, for the side that has more points.
  claim if @is_between_duels() {
    @winners.last() is some(winner)
      and @winners == old @winners + [winner]
      and (winner == Side.you) == (@duel.score.of(:you) > 50)
      and (winner == Side.computer) == (@duel.score.of(:computer) > 50)
  } else {
    @winners == old @winners
  }

  claim @progress is :no_moves and identical(@rng, rng)

  outcome = @duel.finish(round, guess)
  if @duel.is_over() { @winners.push(@duel.score.leader()) }
  @rng = rng
  @progress = :no_moves
  outcome
}

pub fn Rivalry.resign(edit self) {
  require not @is_between_duels()

  // It's one loss at any score, and the computer learns nothing from the riddle in play.
  claim @is_between_duels() and @winners == old @winners + [some(Side.computer)]
  claim identical(@duel, old @duel)

  @winners.push(:computer)
  @is_resigned = true
  @progress = :no_moves
}

// This is Rivalry as older journals have it, with the swap beside the moves. It's only ever read.
// An unfinished duel that has a swap and no riddle of the player's is damaged, and is refused here
// because `upgrade` would hide that.
data RivalryV1 {
  winners: List<Side?> = [],
  duel: Duel,
  rng: Rng,
  progress: ProgressV1 = :no_moves,
  has_swapped: Bool = false,
  is_resigned: Bool = false,
} where not has_swapped or progress is :set(_, _) or is_resigned or duel.is_over()

pub RivalryV1 is Bytes

type ProgressV1 = no_moves | waited(times: Size) | set(riddle: Riddle, shown: List<Trait>)
