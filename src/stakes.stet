// The points: what a guess may stake, what it pays, and who holds them.
import bytes { Bytes }

pub const starting_points = 50
pub const max_stake = 5

pub type Stake = Int where 1 <= it <= max_stake
pub type Points = Int where 0 <= it <= 2 * starting_points
pub type Side = you | computer

pub table opponent(side: Side) -> Side {
  :you      => :computer
  :computer => :you
}

// What a right answer wins for each point staked. Only one thing fits the full set of clues, so
// naming it then wins nothing.
pub fn odds(hidden_count: Size) -> Int {
  if hidden_count == 0 { 0 } else { hidden_count + 1 }
}

// After the last clue there's nothing to win, so a miss costs just one point.
pub fn stake_limit(hidden_count: Size, points: Points) -> Int {
  claim result <= points and result <= max_stake
  claim (result >= 1) == (points >= 1)
  claim if hidden_count == 0 { result <= 1 }

  min(points, if hidden_count == 0 { 1 } else { max_stake })
}

pub type Score { you: Points = starting_points, computer: Points = starting_points }
  claim @you + @computer == 2 * starting_points

pub Score is Bytes

pub fn Score.new() -> Score { Score {} }

pub fn Score.of(self, side: Side) -> Points {
  match side {
    :you => @you
    :computer => @computer
  }
}

// The side that has more points, or none if they're level.
pub fn Score.leader(self) -> Side? {
  if @you > @computer { :you } else if @computer > @you { :computer } else { none }
}

// Settles a guess, and returns how many points changed hands.
pub fn Score.settle(
  edit self,
  guesser: Side,
  stake: Stake,
  hidden_count: Size,
  is_right: Bool,
) -> Points {
  require stake <= stake_limit(hidden_count, @of(guesser))

  spec before = old @of(guesser)
  spec setter_before = old @of(opponent(guesser))
  claim result == (@of(guesser) - before).abs()

  // A right answer wins at the odds, as far as the setter can pay, and a wrong one loses the stake.
  claim if is_right and hidden_count > 0 {
    @of(guesser) == before + min(stake * (hidden_count + 1), setter_before)
  }

  claim if is_right and hidden_count == 0 { @of(guesser) == before }

  claim if not is_right { @of(guesser) == before - stake }

  // Being right never costs anything, and being wrong never costs more than a player agreed to.
  claim @of(guesser) >= if is_right { before } else { before - stake }

  payer = if is_right { opponent(guesser) } else { guesser }
  amount = if is_right { min(stake * odds(hidden_count), @of(payer)) } else { stake }
  to_you = if payer is :computer { amount } else { -amount }
  @you += to_you
  @computer -= to_you
  amount
}
