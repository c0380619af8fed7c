// What the page shows of a climb's shifts. Nothing here has a part in judging a tap.
import ./climb { Climb }
import ./layers { Shift }
import ./tally { Tally }
import ./trail { taps_to_shift }

// What a shift that has been begun still needs: a tap at each of `times`. A move up is too fast if
// its layer will close, or the climb end, before the last of them.
pub data Needs { shift: Shift, times: List<Int>, is_too_fast: Bool }

pub fn needs(climb: Climb) -> Needs? {
  rhythm = climb.rhythm
  attempt = try climb.trail.attempt(rhythm.ladder)
  (shift, stride) = (attempt.shift, rhythm.ladder.stride(attempt.shift.layer))
  times = List.filled_by(
    taps_to_shift - attempt.taps,
    i => rhythm.pulse.time_of(attempt.last_tick + (i + 1) * stride),
  )
  last = times[times.size - 1]
  is_too_fast = shift == :up and (not rhythm.is_open(:up, last) or last >= climb.limit().time)
  Needs { shift, times, is_too_fast }
}

// The latest shift and its time, if that's after `since`.
pub fn recent_shift(tally: Tally, since: Int) -> (Shift, Int)? {
  for scored in reverse tally.steps {
    if scored.step.time <= since { break }
    if scored.step.shift is some(shift) { return (shift, scored.step.time) }
  }

  none
}
