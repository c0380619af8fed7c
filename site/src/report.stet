// What the results are about. It stays as it is while its climb is watched.
import ./keeping
import ./recording { Recording }
import ./rivals
import ./saved { Best, Kept }
import ./session { Session }
import ./timing { Allowance }

// A climb that has just been played, the ghost's, a best that was opened from the title, or a
// link's.
pub type Source = played | ghost | kept | shared

// `allowance` is the one that the climb ended with, and `best` is any that it set.
pub data Report {
  source: Source,
  recording: Recording,
  allowance: Allowance = Allowance {},
  best: Best? = none,
  rival_score: Int? = none,
}

// What the results show, or last showed.
pub var latest: Report? = none

// A replay goes back to the results that it was opened from.
pub fn on_finished(session: Session) {
  match session.climber {
    :player => @latest = Report {
      source: :played,
      recording: session.recording,
      allowance: session.clocks.allowance,
      best: keeping.best,
      rival_score: rivals.current?.tally.score,
    }
    :ghost => @latest = Report { source: :ghost, recording: session.recording }
    :replay(_) => {}
  }
}

pub fn on_kept(kept: Kept) {
  @latest = Report { source: :kept, recording: kept.recording, allowance: kept.allowance }
}

pub fn on_shared(recording: Recording) { @latest = Report { source: :shared, recording } }
