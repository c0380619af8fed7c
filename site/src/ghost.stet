// A climber who never misses. It plays behind the title, and shows a newcomer how to drop.
import ./climb { Climb }
import ./layers { Ladder, Shift, beat }
import ./recording { Recording }

// Makes every tap that's due by `time`, through the same rules that judge a person.
pub fn play(edit recording: Recording, time: Int) {
  while recording.climb.ending is none {
    due = recording.climb.rhythm.pulse.time_of(next_tick(recording.climb))
    if due > time { break }
    steps = recording.climb.tally.steps.size
    recording.tap(due)
    if recording.climb.tally.steps.size == steps { break }
  }

  recording.advance(time)
}

fn next_tick(climb: Climb) -> Int {
  last = climb.trail.taps.last() else return 0
  rhythm = climb.rhythm
  (shift, limit) = plan(rhythm.ladder)
  stride = rhythm.ladder.stride(shift.layer)
  is_tired = rhythm.pace(:followed, rhythm.pulse.time_of(last)) >= limit

  // It waits for a beat that the slower drum is playing, as a good listener would.
  if is_tired and last % stride == 0 { last + stride } else { last + beat }
}

// The next drop, and the pace to make it at. This goes round a third, a half and a half.
fn plan(ladder: Ladder) -> (Shift, F64) {
  if ladder.one_up == 3 {
    (:half, 300.0)
  } else if ladder.two_up == 3 {
    (:half, 380.0)
  } else {
    (:third, 350.0)
  }
}
