// How a run-up treats a tap. After a pause the clock is wound back, and the player is told to tap
// along as it runs up to where it stopped, so those taps may cost them nothing. Each is either
// passed on to be judged as usual, or discarded as if it had never happened.
import ./climb { Climb }
import ./recording { Recording }
import ./rhythm { widest_window }

// `end` is where the judging stopped, by the clock that taps are judged by.
pub type RunUp { pub readonly end: Int }

// This is the only way to have a run-up, so a climb that has one has really been paused.
pub fn RunUp.from_pause(edit recording: Recording, time: Int) -> RunUp {
  claim result.end == time

  recording.pause(time)
  RunUp { end: time }
}

// Whether a tap is part of the run-up. One that comes after its end still is, if it's inside the
// window of a beat that had been scored by then.
pub fn RunUp.includes(self, climb: Climb, time: Int) -> Bool {
  claim result
    == (time < @end
      or climb.rhythm.own_beat(time) is some(replayed)
        and not climb.is_unscored(replayed)
        and climb.tally.steps.last() is some(last)
        and last.step.time + last.step.late <= @end)

  if time < @end { return true }
  (some(own), some(last)) =
    (climb.rhythm.own_beat(time), climb.tally.steps.last()) else return false
  not climb.is_unscored(own) and last.step.time + last.step.late <= @end
}

// Passes a tap on to the climb, unless the run-up discards it.
pub fn RunUp.screen(self, edit recording: Recording, time: Int) {
  // `unscreened` is what the tap would have done with no run-up. It does that or nothing.
  spec before = (old recording).climb
  spec unscreened = tapped(before, time)
  claim identical(recording.climb, unscreened) or identical(recording.climb, before)

  // Tapping along costs nothing. A move up that the player never meant would end in a broken
  // stride, so none is begun. Every other tap is judged as usual.
  claim if @includes(before, time) {
    recording.climb.tally.stumbles == before.tally.stumbles
      and recording.climb.tally.combo >= before.tally.combo
      and recording.climb.tally.footing >= before.tally.footing
      and if recording.climb.is_moving_up() { before.is_moving_up() }
  } else {
    identical(recording.climb, unscreened)
  }

  // A beat whose window may have been open at the pause keeps the whole of that window.
  claim if before.rhythm.own_beat(time) is some(due) and before.is_unscored(due) {
    if due.time >= @end - 130 and not before.is_moving_up() and not unscreened.is_moving_up() {
      unscreened.tally.stumbles.size > before.tally.stumbles.size
        or identical(recording.climb, unscreened)
    }
  }

  if not @includes(recording.climb, time) { return recording.tap(time) }

  // Only a tap that's near the end or past it, or whose beat is, can be a step.
  meant = recording.climb.beat_meant(time) else return
  if max(time, meant.time) < @end - widest_window { return }
  var tried = copy recording
  tried.tap(time)
  is_stumble = tried.climb.tally.stumbles.size != recording.climb.tally.stumbles.size
  begins_move_up = tried.climb.is_moving_up() and not recording.climb.is_moving_up()
  if not is_stumble and not begins_move_up { recording = tried }
}

// Only claims use this.
fn tapped(take climb: Climb, time: Int) -> Climb {
  _ = climb.tap(time)
  climb
}
