// What the computer says about a round, whichever side set it, and about the duel and the record.
import ./catalog { is_true }
import ./duel { Guess, Outcome, PastRiddle }
import ./round { Round }
import ./stakes { Score, Side }
import ./wording { excused_clue }

pub fn latest_clue(round: Round) -> Text {
  clue = round.shown.last() else panic("a clue has been revealed")
  "Clue {round.shown.size} of {round.riddle.clues.size} [{clue.name}]: {clue.entry().clue}"
}

// Gives the answer, why each clue is true of it, and which clue rules out a wrong guess.
pub fn solution(round: Round, guess: Guess) -> Text {
  answer = round.riddle.answer
  clues = round.shown + round.hidden
  var text = if guess.thing == answer { "Right! " } else { "" }
  text += "The answer is the {answer.title}."
  for at, clue in clues { text += "\n  {at + 1}. {excused_clue(answer, clue)}" }

  if guess.thing is some(named) and named != answer {
    at = clues.find_where(clue => not is_true(named, clue)) else panic("only the answer fits")
    text += "\nClue {at + 1} rules out the {named.title}."
  }

  text
}

pub fn payment(guesser: Side, outcome: Outcome) -> Text {
  if outcome.points == 0 { return "No points change hands." }

  winner = if outcome.is_right { guesser } else { stakes.opponent(guesser) }
  points = outcome.points.with_noun("point", "points")
  if winner is :you { "You win {points}." } else { "I win {points}." }
}

pub fn standing(score: Score) -> Text {
  "You have {score.of(:you)}, and I have {score.of(:computer)}."
}

pub fn verdict(score: Score) -> Text {
  yours = score.of(:you)
  mine = score.of(:computer)
  match score.leader() {
    some(:you) => "You win the duel, {yours} to {mine}. Well misled!"
    some(:computer) => "I win the duel, {mine} to {yours}, and I never told a lie."
    none => "The duel is a draw."
  }
}

pub fn record(winners: [Side?]) -> Text {
  won = winners.count(winner => winner == Side.you)
  lost = winners.count(winner => winner == Side.computer)
  drawn = winners.count(winner => winner is none)
  "Duels: you have won {won}, lost {lost} and drawn {drawn}."
}

pub fn journal(winners: [Side?], riddles: [PastRiddle]) -> Text {
  var text = record(winners)
  if riddles.is_empty() { text += "\nNo riddles yet." }
  for past in riddles { text += "\n{journal_line(past)}" }
  text
}

fn journal_line(past: PastRiddle) -> Text {
  whose = if past.setter is :you { "Your" } else { "My" }
  clues = past.clues.map(clue => clue.name).join(" ")
  plus = if past.gain > 0 { "+" } else { "" }
  "{whose} {past.answer.title}: {clues} ({plus}{past.gain})"
}
