// The ghost's climb that goes on behind the title.
import browser
import ./ghost
import ./recording { Recording }
import ./stopwatch { Stopwatch }

// It opens well under way, and starts again before it grows large.
const head_start = 24_000
const length = 600_000

var recording = Recording(:endless)
var stopwatch = Stopwatch(head_start)

pub live current = @recording.climb
pub live now = @stopwatch.now

pub fn start_again() {
  (@recording, @stopwatch) = (Recording(:endless), Stopwatch(head_start))
}

pub fn advance(time_stamp: F64) {
  time = @stopwatch.time_at(time_stamp)
  if time > length { return start_again() }
  is_still = Window.matches_media("(prefers-reduced-motion: reduce)")
  @stopwatch.now = if is_still { head_start } else { time }
  ghost.play(edit @recording, @now)
}
