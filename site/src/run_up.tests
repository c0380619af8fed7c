// What a pause and its run-up do to the judging of taps. pause.tests has them on the page.
import random
import ./beats { every_nth, time_of_beat }
import ./layers { Shift }
import ./samples { recorded }
import ./taps { climb_by, faults, figures, shifts, tap_on }
import ./walker { Walker }

// Beat 36 falls at 14,980 and is tapped late, and the faster layer's next beat is at 15,129.
test "a tap at the end of a run-up can't begin a move up, even straight after a step" {
  (end, is_moving_up) = each((15_130, false), (15_129, true))
  var recording = recorded(every_nth(1, 0, 35))
  run_up = RunUp.from_pause(edit recording, end)
  run_up.screen(edit recording, 15_090)
  stepped = copy recording
  run_up.screen(edit recording, 15_129)
  expect stepped.climb.tally.steps.size == 37
  expect recording.climb.is_moving_up() == is_moving_up and (recording == stepped) != is_moving_up
}

test "taps at the ends of run-ups don't carry a move up on" {
  var recording = recorded(every_nth(1, 0, 4) + [4.5])
  for time in [5.0, 5.5].map(time_of_beat) {
    RunUp.from_pause(edit recording, time + 10).screen(edit recording, time)
  }

  expect shifts(recording.climb).is_empty() and recording.climb.tally.combo == 7
}

// The faster layer has beats at 14,829 and 15,129, and beat 36 falls between them.
test "a pause calls off a move up, whose steps keep their points" {
  var recording = recorded(every_nth(1, 0, 35) + [35.5, 36.0])
  run_up = RunUp.from_pause(edit recording, 15_000)
  for time in [each(15_090, 15_129)] + every_nth(1, 37, 40).map(time_of_beat) {
    run_up.screen(edit recording, time)
  }

  expect figures(recording.climb) == (1073, 42, 6) and shifts(recording.climb).is_empty()
}

test "the step after a move up was called off breaks no stride, and can begin any shift" {
  (beats, shift) = each(
    ([37.0, 37.5, 38.0, 38.5], Shift.up),
    ([38.0, 40.0, 42.0, 44.0], Shift.half),
    ([39.0, 42.0, 45.0, 48.0], Shift.third),
  )
  var climb = climb_by(every_nth(1, 0, 35) + each([35.5], [35.5, 36.0]))
  climb.pause(15_000)
  tap_on(edit climb, [36.5] + beats[..3])
  expect shifts(climb).is_empty()
  expect climb.tap(time_of_beat(beats[3])) == :shifted(shift) and faults(climb).is_empty()
}

// Beats 4.27 and 6.27 are on no layer's beat, and 5.5 and 6.5 are on the faster layer's.
test "any pause ignores the faster layer until a step, and forgives no stumble or stray tap" {
  var climb = climb_by(every_nth(1, 0, 4) + [4.27, 5.0])
  climb.pause(time_of_beat(5.2))
  expect figures(climb) == (62, 1, 5)
  expect climb.tap(time_of_beat(5.5)) == :ignored and climb.tap(time_of_beat(6.27)) == :stumbled
  expect climb.tap(time_of_beat(6.5)) == :ignored and climb.tap(time_of_beat(8.0)) == :stepped
  expect climb.tap(time_of_beat(8.5)) == :stepped and faults(climb) == [:off_beat, :off_beat]
}

// Beat 5.27 is on no layer's beat.
test "a move up stays called off through a stray tap, a silence and another pause" {
  var climb = climb_by(every_nth(1, 0, 4) + [4.5])
  climb.pause(time_of_beat(4.7))
  tap_on(edit climb, [5.27, 5.5])
  climb.pause(time_of_beat(6.0))
  tap_on(edit climb, [6.5, 9.5, 10.0])
  expect faults(climb) == [:off_beat, :silence] and climb.tally.steps.size == 7
  expect climb.tap(time_of_beat(11.5)) == :stumbled
}

// Pauses at any time from the latest tap until the window of the next closes, and then taps along
// with the run-up as far as that beat.
fn Walker.step_through_pause(edit self, beats_ahead: Int) {
  before = copy @climb().tally
  last = before.steps[before.steps.size - 1].step
  due = @time_of(F64(beats_ahead))
  paused_at = last.time + last.late + @dice.below(due + @reach(due, 1) - last.time - last.late + 1)
  run_up = RunUp.from_pause(edit @recording, paused_at)
  for count in -2..=1 {
    played = @time_of(F64(count * beats_ahead))
    time = played + @miss(played)
    if time >= paused_at - 2000 { run_up.screen(edit @recording, time) }
  }

  expect @climb().tally.stumbles.is_empty() and @climb().tally.combo == before.combo + 1
  expect @climb().tally.steps.last()?.step.time == due
  @at += F64(beats_ahead) * @stride
}

test "a player who taps along loses nothing by a pause, at any moment of any beat or drop" (
  seed: u64,
) {
  var walker = Walker { dice: random.new(seed) }
  for _ in 0..8 { walker.step(1) }
  while walker.time_of(0.0) < 60_000 {
    for _ in 0..=walker.dice.below(12) { walker.step_through_pause(1) }

    split = 2 + walker.dice.below(2)
    if walker.pace_at(walker.time_of(0.0)) < F64(135 + walker.dice.below(450)) { continue }
    for _ in 0..walker.dice.below(3) { walker.step(split) }
    walker.step_through_pause(split)
    walker.drop(split)
  }
}

// Before the pause, the player may stray, miss beats, or begin any shift. After it they keep to
// their own layer's beats or to a slower drum's, anywhere in their windows.
test "whatever came before a pause, only the taps after it make a shift or break a stride" (
  seed: u64,
) {
  var walker = Walker { dice: random.new(seed) }
  while walker.time_of(0.0) < 60_000 {
    walker.wander()
    for _ in 0..10 {
      var recording = copy walker.recording, ahead = 0.0
      for _ in 0..walker.dice.below(3) {
        ahead += [0.27, 1.0 / walker.split(), 1.0, 2.0, 3.0][walker.dice.below(5)]
        recording.tap(walker.time_of(ahead))
      }

      from = walker.time_of(ahead)
      paused_at = from + walker.dice.below(walker.time_of(ahead + 5.0) - from)
      run_up = RunUp.from_pause(edit recording, paused_at)
      before = copy recording.climb.tally
      stride = if walker.pace_at(from) < 135.0 { 1 } else { 1 + walker.dice.below(3) }
      var count = walker.dice.below(stride)
      while walker.time_of(F64(count - stride)) > paused_at - 2000 { count -= stride }
      while recording.climb.ending is none
          and recording.climb.tally.steps.size < before.steps.size + 4 {
        due = walker.time_of(F64(count))
        run_up.screen(edit recording, due + walker.miss(due))
        count += stride
      }

      // A pause doesn't put off a silence, which may come before the first of those steps.
      steps = recording.climb.tally.steps[before.steps.size..].map(scored => scored.step)
      shift = [none, some(Shift.half), some(Shift.third)][stride - 1]
      expect steps.map(step => step.shift) == [none, none, none, shift]
      for stumble in recording.climb.tally.stumbles[before.stumbles.size..] {
        expect stumble.fault == :silence
        expect paused_at < stumble.time <= steps[0].time + steps[0].late
      }
    }
  }
}
