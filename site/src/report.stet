// What the results are about. It stays as it is while its climb is watched.
import ./recording { Recording }
import ./saved { Best }

// A climb that has just been played, the ghost's, a best that was opened from the title, or a
// link's.
pub type Source = played | ghost | kept | shared

// `delay` is the timing allowance that the climb was played with, and `best` is any that it set.
pub data Report {
  source: Source,
  recording: Recording,
  delay: Int = 0,
  best: Best? = none,
  rival_score: Int? = none,
}
