// Recorded climbs, for the tests of what's done with one.
import random
import ./beats { every_nth, time_of_beat }
import ./climb { Climb, Mode }
import ./layers { Shift, beat }
import ./packing
import ./recording { Recording }
import ./run_up { RunUp }

// These earn 5,776 points, and make their drop at 24,534.
pub fn beats_of_a() -> List<F64> { every_nth(1, 0, 70) + every_nth(2, 72, 120) }

pub fn climb_a() -> Recording { stepped_off(beats_of_a(), 31_800) }

// This one isn't over yet.
pub fn recorded(beats: [F64], mode: Mode = :endless) -> Recording {
  var recording = Recording(mode)
  for number in beats { recording.tap(time_of_beat(number)) }
  recording
}

pub fn stepped_off(beats: [F64], time: Int, mode: Mode = :endless) -> Recording {
  var recording = recorded(beats, mode: mode)
  recording.stop(time)
  recording
}

pub fn packed(recording: Recording) -> Text { packing.pack(recording) else panic("it's too long") }

pub fn link_to(recording: Recording) -> Text { "/#{packed(recording)}" }

// A clumsy climb, made with the calls that the page makes. It has pauses, taps along with their
// run-ups, and frames that get in ahead of a tap. The Climb had the same calls, with no recording.
pub fn ragged(mode: Mode, seed: u64) -> (Recording, Climb) {
  var dice = random.new(seed), recording = Recording(mode), climb = Climb(mode)
  var reached = -2700, run_up: RunUp? = none, stride = beat
  clumsiness = [1, 5, 30][dice.below(3)]
  while climb.ending is none {
    if dice.below(8) == 0 {
      shift = Shift.all[dice.below(3)]
      if climb.rhythm.is_open(shift, reached) { stride = climb.rhythm.ladder.stride(shift.layer) }
    }

    // A tap that's four beats on comes just before its silence, or just after it.
    is_clumsy = dice.below(100) < clumsiness
    next = climb.rhythm.beats(:followed, max(reached, 0), reached + 5000)[0].tick
    tick = (climb.trail.taps.last().map(last => last + stride) else next)
      + (if is_clumsy { [0, 3 * beat][dice.below(2)] } else { 0 })
    shake = if is_clumsy { 150 } else { 20 }
    time = climb.rhythm.pulse.time_of(tick) + dice.below(2 * shake + 1) - shake

    reached = max(reached, time + dice.below(120) - 60)
    recording.advance(reached)
    climb.advance(reached)
    if dice.below(15) == 0 {
      run_up = RunUp.from_pause(edit recording, reached)
      climb.pause(reached)
      if dice.below(20) == 0 or reached > 120_000 {
        recording.stop(reached)
        climb.stop(reached)
      }
    }

    (rhythm, moves) = (climb.rhythm, recording.moves.size)
    if run_up is some(latest) {
      latest.screen(edit recording, time)
      is_discarded = latest.includes(climb, time) and recording.moves.size == moves
      if not is_discarded { _ = climb.tap(time) }
    } else {
      recording.tap(time)
      _ = climb.tap(time)
    }

    reached = max(reached, time)
    if climb.rhythm != rhythm or is_clumsy { stride = beat }
  }

  (recording, climb)
}
