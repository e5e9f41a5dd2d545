// A whole duel: whose turn it is, the score, and what the computer has learned about the player.
import bytes { Bytes }
import random { Rng }
import ./catalog { fits }
import ./composer { Trap }
import ./familiar { Familiar }
import ./guesser { Hunch }
import ./round { Round }
import ./stakes { Points, Score, Side, Stake, opponent, stake_limit }
import ./taste { Taste }
import ./things { Thing }
import ./traits { Trait }

// How many of the latest riddles a rematch remembers, and how many of their answers count as used.
pub const carried_riddles = 40
const carried_answers = 8

// In each round of a duel, each side sets one riddle.
pub type RoundCount = Int where it >= 1, "must be at least 1"

pub type Duel {
  pub readonly rounds: RoundCount,
  pub readonly round_number: Int = 1,
  pub readonly setter: Side = :computer,  // The computer goes first, to show how it's done.
  pub readonly score: Score,
  pub readonly as_setter: Taste,  // The senses in which the player means their clues.
  as_guesser: Taste,              // The senses in which the player takes the computer's.

  // This is an index of the clues in `past_riddles`, kept for speed. A duel may have millions of
  // riddles, and every hunch looks up each revealed clue for each thing. It's saved too, so that
  // opening a journal needn't rebuild it. Claims on `rematch` and `finish` keep the two in step.
  familiar: Familiar,

  // The computer avoids these answers: this duel's, and those of the last few riddles before it.
  used_answers: Set<Thing> = Set(),
  pub readonly past_riddles: List<PastRiddle> = [],  // Those that it remembers, oldest first.
}

// Journals keep the field's first name.
pub Duel is Bytes { used_answers as "past_answers" }

// A riddle that's over, with its clues in the solution's order, and what the player gained by it.
pub data PastRiddle { setter: Side, answer: Thing, clues: List<Trait>, gain: Int }
  where fits(answer, clues)

// A guesser who gives up names no thing.
pub data Guess { thing: Thing?, stake: Stake }

pub data Outcome { is_right: Bool, points: Points }

pub fn Duel.new(rounds: RoundCount) -> Duel {
  claim every thing: Thing {
    every clue: Trait { not result.familiar.has(thing, clue) }
  }

  Duel { rounds, score: Score(), as_setter: Taste(), as_guesser: Taste(), familiar: Familiar() }
}

// Begins the duel that follows this one. The numbers in the claims are README.md's.
pub fn Duel.rematch(self, rounds: RoundCount) -> Duel {
  claim result.rounds == rounds and result.round_number == 1 and result.setter is :computer
  claim result.score.of(:you) == 50 and result.score.of(:computer) == 50
  claim result.as_setter == @as_setter and result.as_guesser == @as_guesser

  spec last_40 = @past_riddles[max(@past_riddles.size - 40, 0)..]
  spec last_8 = @past_riddles[max(@past_riddles.size - 8, 0)..]
  claim result.past_riddles == last_40
  claim every thing: Thing {
    every clue: Trait {
      result.familiar.has(thing, clue)
        == any past in last_40 { past.answer == thing and past.clues.has(clue) }
    }
  }

  claim every thing: Thing {
    result.used_answers.has(thing) == any past in last_8 { past.answer == thing }
  }

  past_riddles = @past_riddles.last_items(carried_riddles)
  var familiar = Familiar()
  for at, latest in past_riddles {
    invariant every thing: Thing {
      every clue: Trait {
        familiar.has(thing, clue)
          == any past in past_riddles[..at] { past.answer == thing and past.clues.has(clue) }
      }
    }

    familiar.remember(latest.answer, latest.clues)
  }

  used_answers = Set.of(@past_riddles.last_items(carried_answers).map(past => past.answer))
  Duel {
    ..Duel(rounds),
    as_setter: @as_setter,
    as_guesser: @as_guesser,
    familiar,
    used_answers,
    past_riddles,
  }
}

pub fn Duel.is_over(self) -> Bool {
  @round_number > @rounds or @score.of(:you) == 0 or @score.of(:computer) == 0
}

pub fn Duel.stake_limit(self, round: Round) -> Int {
  stake_limit(round.hidden.size, @score.of(opponent(@setter)))
}

// Composes the computer's next riddle, about an unused thing while there is one.
pub fn Duel.computer_trap(self, edit rng: Rng) -> Trap {
  claim result.misleads(@as_guesser)

  var answers = copy Thing.all[..]
  rng.shuffle(edit answers)
  answers.sort_by(thing => @used_answers.has(thing))
  composer.compose(answers, @as_guesser, edit rng) else panic("every thing can be disguised")
}

// What the computer is paid for an early right answer.
spec fn Duel.computers_prize(self, round: Round, stake: Int) -> Int {
  min(stake * (1 + round.hidden.size), @score.of(:you))
}

// By the computer's own model of the player, this bet wins more when it's right than it loses when
// it's wrong.
spec fn Duel.expects_to_gain(self, round: Round, named: Thing, stake: Int) -> Bool {
  right = @as_setter.appeal(named, round.shown, @familiar)
  wrong = Thing.all.sum(thing => @as_setter.appeal(thing, round.shown, @familiar)) - right
  right * @computers_prize(round, stake) > wrong * stake
}

pub fn Duel.computer_hunch(self, round: Round, luck: Size) -> Hunch {
  // Nothing is likelier than what it names, by the player's taste as a setter and the old riddles.
  claim every other: Thing {
    @as_setter.appeal(other, round.shown, @familiar)
      <= @as_setter.appeal(result.thing, round.shown, @familiar)
  }

  // The stake is within the computer's own means, so `finish` will take it.
  claim if result.stake is some(stake) {
    stake <= stakes.stake_limit(round.hidden.size, @score.of(:computer))
  }

  // It expects to gain by any early bet, counting only what the player can pay, and a smaller stake
  // would win less.
  claim if not round.hidden.is_empty() and result.stake is some(stake) {
    @expects_to_gain(round, result.thing, stake)
      and @computers_prize(round, stake - 1) < @computers_prize(round, stake)
  }

  guesser.hunch(round.view(), @as_setter, @familiar, @score.of(:computer), @score.of(:you), luck)
}

// If every revealed clue is familiar for some thing, the computer favors such a thing.
pub proof fn computer_knows_old_clues(duel: Duel, round: Round, luck: Size, known: Thing) {
  require duel.familiar.has_all(known, round.shown)

  claim if duel.computer_hunch(round, luck) returns hunch {
    duel.familiar.has_all(hunch.thing, round.shown)
  }

  prove every other: Thing {
    duel.familiar.has_all(other, round.shown)
      or duel.as_setter.appeal(other, round.shown, duel.familiar)
        < duel.as_setter.appeal(known, round.shown, duel.familiar)
  } by {
    taste.familiar_outweighs(duel.as_setter, duel.familiar, round.shown, known, other)
  }
}

// Whatever the object and the hidden clues are, the same revealed clues get the same reply.
pub proof fn computer_does_not_peek(duel: Duel, a: Round, b: Round, luck: Size) {
  require a.shown == b.shown and a.hidden.size == b.hidden.size

  claim if duel.computer_hunch(a, luck) returns hunch { duel.computer_hunch(b, luck) == hunch }
}

// Ends the round with this guess. The computer learns here and nowhere else, since only now is the
// answer public.
pub fn Duel.finish(edit self, round: Round, guess: Guess) -> Outcome {
  require guess.stake <= @stake_limit(round)

  spec guesser = opponent(old @setter)
  spec before = (old @score).of(guesser)
  claim result.is_right == (guess.thing == round.riddle.answer)
  claim if result.is_right { @score.of(guesser) == before + result.points }
  claim if not result.is_right { @score.of(guesser) == before - guess.stake }
  claim if not result.is_right { result.points == guess.stake }
  claim @setter == guesser

  // A right answer wins the stake, and as much again for each clue that's really hidden, as far as
  // the setter can pay. After the last clue it wins nothing.
  spec is_early = not round.hidden.is_empty()
  spec prize = if is_early { guess.stake * (1 + round.hidden.size) } else { 0 }
  claim if result.is_right { result.points == min(prize, (old @score).of(old @setter)) }

  // As a setter, the player is judged by the clues that they revealed, apart from the riddle's
  // last.
  spec tricks = if is_early { round.shown[..] } else { round.shown[..round.shown.size - 1] }
  claim if guesser is :computer {
    @as_setter.recent == (old @as_setter).after(round.riddle.answer, tricks)
  } else {
    @as_setter == old @as_setter
  }

  // As a guesser, they're judged by the thing that they named early, whether or not it's right.
  claim if guesser is :you and is_early and guess.thing is some(named) {
    @as_guesser.recent == (old @as_guesser).after(named, round.shown)
  } else {
    @as_guesser == old @as_guesser
  }

  // Either side's answer counts as used.
  claim every thing: Thing {
    @used_answers.has(thing) == (thing == round.riddle.answer or (old @used_answers).has(thing))
  }

  // Either side's clues become familiar for its answer, even the hidden ones. Nothing else does.
  claim every thing: Thing {
    every clue: Trait {
      is_new = thing == round.riddle.answer and round.riddle.clues.has(clue)
      @familiar.has(thing, clue) == (is_new or (old @familiar).has(thing, clue))
    }
  }

  // The riddle is listed once, after the earlier ones, with the points that really changed hands.
  claim @past_riddles.last() is some(past)
    and @past_riddles == old @past_riddles + [past]
    and past.setter == old @setter
    and past.answer == round.riddle.answer
    and past.clues == round.shown + round.hidden
    and past.gain == @score.of(:you) - (old @score).of(:you)

  answer = round.riddle.answer
  is_right = guess.thing == answer
  yours = @score.of(:you)
  points = @score.settle(opponent(@setter), guess.stake, round.hidden.size, is_right)
  match @setter {
    // After the last clue there's only one thing to name, which shows no taste.
    :computer => if guess.thing is some(named) and not round.hidden.is_empty() {
      @as_guesser.learn(named, round.shown)
    }
    :you => {
      @as_setter.learn(answer, round.lures())
      @round_number += 1
    }
  }

  @familiar.remember(answer, round.riddle.clues)
  @used_answers.add(answer)
  clues = round.shown + round.hidden

  // allow(slow-guard): a riddle has at most five clues.
  @past_riddles.push(PastRiddle { setter: @setter, answer, clues, gain: @score.of(:you) - yours })
  @setter = opponent(@setter)
  Outcome { is_right, points }
}
