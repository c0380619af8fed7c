// What the results are about. It stays as it is while its climb is watched.
import ./recording { Recording }
import ./saved { Best }
import ./timing { Allowance }

// A climb that has just been played, the ghost's, a best that was opened from the title, or a
// link's.
pub type Source = played | ghost | kept | shared

// `allowance` is the one that the climb ended with, and `best` is any that it set.
pub data Report {
  source: Source,
  recording: Recording,
  allowance: Allowance = Allowance {},
  best: Best? = none,
  rival_score: Int? = none,
}
