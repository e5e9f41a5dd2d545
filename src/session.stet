// The rivalry that this run plays. Every move goes through here, and is saved if there's a journal.
import random { Rng }
import ./duel { Duel, Guess, Outcome, RoundCount }
import ./journal { Journal }
import ./rivalry { Progress, Rivalry }
import ./round { Round }
import ./traits { Trait }

pub type Session {
  pub readonly rivalry: Rivalry,
  pub readonly is_resumed: Bool = false,  // An earlier run began the duel.
  journal: Journal? = none,
}

// If there's a journal, the last thing saved in it is the rivalry as it now stands.
spec fn is_saved(session: Session) -> Bool {
  session.journal is none
    or (last Journal.save(_, saved) returned _ and identical(saved, session.rivalry))
}

// Plays a duel with no journal.
pub fn Session.new(take duel: Duel, rng: Rng) -> Session { Session { rivalry: Rivalry(duel, rng) } }

// Resumes the journal's unfinished duel, or else begins one with these rounds and this generator.
pub fn Session.open(path: Path, rounds: RoundCount, rng: Rng) -> Session {
  claim if succeeds {
    result.has_journal() and not result.rivalry.is_between_duels()
  }

  claim if succeeds and not result.is_resumed { is_saved(result) }

  // An unfinished duel is resumed just as it was saved, and a new one keeps the record.
  claim if succeeds {
    every journal.open(_) returned opened {
      match opened.1 {
        none => result.rivalry.winners.is_empty()
        some(so_far) if so_far.is_between_duels() => {
          identical(result.rivalry, so_far.rematch(rounds, rng))
        }
        some(so_far) => identical(result.rivalry, so_far)
      }
    }
  }

  (file, saved) = journal.open(path)
  rivalry = match saved {
    none => Rivalry(Duel(rounds), rng)
    some(so_far) if so_far.is_between_duels() => so_far.rematch(rounds, rng)
    some(so_far) => return Session { rivalry: so_far, is_resumed: true, journal: file }
  }

  var session = Session { rivalry, journal: file }
  session.save()
  session
}

pub fn Session.has_journal(self) -> Bool { @journal is not none }

fn Session.save(edit self) {
  if edit @journal is some(file) { file.save(@rivalry) }
}

// Makes a move that doesn't end the turn.
pub fn Session.advance(edit self, take progress: Progress) {
  proved require progress.has_swapped() == @rivalry.progress.has_swapped()

  claim @rivalry.progress == old progress and identical(@rivalry.duel, old @rivalry.duel)
  claim @rivalry.progress.has_swapped() == (old self).rivalry.progress.has_swapped()
  claim if succeeds { is_saved(self) }
  claim @has_journal() == (old self).has_journal()

  @rivalry.advance(progress)
  @save()
}

pub fn Session.swap(edit self, edit round: Round, outgoing: Trait, incoming: Trait) {
  proved require not @rivalry.progress.has_swapped()

  claim if succeeds { is_saved(self) }
  claim @has_journal() == (old self).has_journal()

  @rivalry.swap(edit round, outgoing, incoming)
  @save()
}

pub fn Session.finish(edit self, round: Round, guess: Guess, rng: Rng) -> Outcome {
  claim if succeeds { is_saved(self) }
  claim @has_journal() == (old self).has_journal()

  outcome = @rivalry.finish(round, guess, rng)
  @save()
  outcome
}

pub fn Session.resign(edit self) {
  claim if succeeds { is_saved(self) }
  claim @has_journal() == (old self).has_journal()

  @rivalry.resign()
  @save()
}
