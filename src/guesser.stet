// How the computer guesses. It's given a View, and never the riddle.
import ./catalog { all_true_of }
import ./familiar { Familiar }
import ./round { View }
import ./stakes { Points, Stake, max_stake, odds, stake_limit }
import ./taste { Taste }
import ./things { Thing }

// The thing that the computer thinks likeliest. With no stake, it waits for another clue.
pub data Hunch { thing: Thing, percent: Int, stake: Stake? }

// `luck` breaks ties, so that a setter can't rely on the order of the catalog.
pub fn hunch(
  view: View,
  setter: Taste,
  familiar: Familiar,
  points: Points,
  setters_points: Points,
  luck: Size,
) -> Hunch {
  require points >= 1

  claim all_true_of(result.thing, view.shown)
  claim every other: Thing {
    setter.appeal(other, view.shown, familiar) <= setter.appeal(result.thing, view.shown, familiar)
  }

  claim if result.stake is some(stake) { stake <= stake_limit(view.hidden_count, points) }
  claim if view.hidden_count == 0 { result.stake is not none }

  suspects = setter.suspects(view.shown, familiar)
  best = suspects.first() else panic("a riddle's answer fits its clues")
  favorites = suspects.filter(suspect => suspect.weight == best.weight)
  total = suspects.sum(suspect => suspect.weight)
  Hunch {
    thing: favorites[luck % favorites.size].thing,
    percent: 100 * best.weight / total,
    stake: stake_for(best.weight, total, view.hidden_count, points, setters_points),
  }
}

// Decides what to stake on a guess that's right `weight` times in `total`. The stake is in
// proportion to that chance. It has to promise a profit, and a point more for each further chance
// to guess that it gives up. Then it's cut to the least that would win all that the setter has, and
// still has to promise a profit from what they can pay.
fn stake_for(
  weight: Int,
  total: Int,
  hidden_count: Size,
  points: Points,
  setters_points: Points,
) -> Stake? {
  require points >= 1

  claim if result is some(stake) { stake <= stake_limit(hidden_count, points) }
  claim if hidden_count == 0 { result == 1 }
  claim if hidden_count > 0 and result is some(stake) {
    weight * min(stake * (1 + hidden_count), setters_points) > (total - weight) * stake
  }

  if hidden_count == 0 { return 1 }

  wanted = min((max_stake * weight).ceil_div(total), stake_limit(hidden_count, points))
  edge = weight * odds(hidden_count) - (total - weight)  // What a point earns in `total` tries.
  if wanted * edge <= (hidden_count - 1) * total { return none }

  stake = min(wanted, setters_points.ceil_div(odds(hidden_count)))
  prize = min(stake * odds(hidden_count), setters_points)
  if weight * prize > (total - weight) * stake { Stake(stake) } else { none }
}
