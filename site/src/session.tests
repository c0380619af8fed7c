import random
import ./beats { beat_near, every_nth, time_of_beat }
import ./coach
import ./samples { beats_of_a }
import ./timing { Delay }

fn allowing(delay: Delay) -> Session { Session(:endless, :player, Timing { delay }) }

// A frame comes just before the tap.
fn Session.wait_and_tap(edit self, time: Int) {
  @advance(time)
  @tap(time)
}

// Returns the start of the run-up.
fn Session.pause_and_allow(edit self, time: Int, delay: Delay) -> Int {
  @advance(time)
  @resume(Timing { delay })
}

fn any_delay(edit dice: random.Rng) -> Delay { [-100, 300, dice.below(401) - 100][dice.below(3)] }

// Half of the pauses come in a run-up, and the taps miss by up to 50 ms.
test "a player who taps along loses nothing, however often the allowance changes" (seed: u64) {
  var dice = random.new(seed)
  var session = allowing(any_delay(edit dice))
  var now = -2700, paused_after = Set<Int>()
  due = beats_of_a().map(number => time_of_beat(number) + dice.below(101) - 50)
  while now < 32_200 {
    until = min(now + dice.below(4000), 32_200)
    for time in due.map(time => time + session.clocks.allowance.delay) {
      if now <= time <= until { session.wait_and_tap(time) }
    }

    run_up_start = session.pause_and_allow(until, any_delay(edit dice))
    _ = paused_after.add(session.recording.climb.tally.steps.size)
    now = if until == 32_200 { until } else { run_up_start }
  }

  session.step_off()
  tally = session.recording.climb.tally
  expect tally.stumbles.is_empty()

  // The drop begins with the 71st step, and is made by the first four that no pause comes among.
  var first = 71
  while [0, 1, 2].any(more => paused_after.has(first + more)) { first += 1 }
  dropped_at = if first + 2 < due.size { some(first + 2) } else { none }
  expect tally.steps.find_where(scored => scored.step.shift == :half) == dropped_at
  expect first > 71 or tally.score == 5776
  expect tally.steps.map(scored => scored.step.time + scored.step.late) == due
  expect Recording.of(:endless, session.recording.moves) == session.recording
}

fn Session.is_told_to_find_the_beat(self, time: Int) -> Bool {
  coach.advice(@recording.climb, time, @clocks.run_up_end()).text == "Find the beat, and tap along…"
}

// Two players do the same things by the clock that judges them, which `now` keeps. One leaves
// Timing alone. They tap beats, stray and wait, and pause at any time, even in a run-up.
test "a change of allowance leaves no trace in a climb, and nothing is lost in a run-up" (
  seed: u64,
) {
  var dice = random.new(seed)
  kept_delay = any_delay(edit dice)
  var steady = allowing(kept_delay), fickle = allowing(kept_delay)
  var now = -2700 - kept_delay, furthest = now, clumsiness = dice.below(20)
  while steady.recording.climb.ending is none {
    if dice.below(12) == 0 {
      steady_start = steady.pause_and_allow(now + kept_delay, kept_delay)
      fickle_start =
        fickle.pause_and_allow(now + fickle.clocks.allowance.delay, any_delay(edit dice))
      starts = [steady.clocks.judging(steady_start), fickle.clocks.judging(fickle_start)]
      expect starts[1] == max(furthest - 2000, -2700 - fickle.clocks.allowance.delay)
      now = max(starts[0], starts[1])
    }

    before = copy fickle.recording.climb.tally
    is_clumsy = dice.below(100) < clumsiness
    next_beat = time_of_beat(F64(beat_near(F64(now)) + 1))
    now = if is_clumsy { now + dice.below(600) } else { next_beat + dice.below(61) - 30 }
    time = now + fickle.clocks.allowance.delay
    steady.wait_and_tap(now + kept_delay)
    fickle.wait_and_tap(time)
    expect fickle.recording == steady.recording

    // The count-in has words of its own.
    expect fickle.is_told_to_find_the_beat(time) == (now < furthest and time >= 0)
    after = fickle.recording.climb.tally
    expect now >= furthest or after.stumbles == before.stumbles and after.combo >= before.combo
    furthest = max(furthest, now)
  }

  expect Recording.of(:endless, fickle.recording.moves) == fickle.recording
}

// Beat 6 falls at 3,330, and no layer has a beat near 3,470.
test "a stray tap is free until the judging is back where it stopped, and no longer" {
  (before, after, first_to_count) = each((300, -100, 3370), (-100, 300, 3770), (-100, -100, 3370))
  for time in first_to_count - 2000..=first_to_count {
    var session = allowing(before)
    for number in every_nth(1, 0, 5) { session.wait_and_tap(time_of_beat(number) + before) }
    _ = session.pause_and_allow(3470 + before, after)
    session.wait_and_tap(time)
    expect session.recording.climb.tally.stumbles.size == if time < first_to_count { 0 } else { 1 }
  }
}
