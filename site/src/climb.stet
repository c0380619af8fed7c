// One climb from its first beat to its end. This is where a tap is judged.
import ./layers { Shift, beat }
import ./rhythm { Beat, Rhythm, widest_window }
import ./tally { Step, Stumble, Tally }
import ./trail { Reading, Trail, leads_up_to }

pub table Mode | title: Str | length: Int? {
  sprint       | "Sprint"   | 90_000
  endless      | "Endless"  | none
}

pub type Cause = summit | fell | faded | stopped
pub data Ending { time: Int, cause: Cause }

// `ignored` is for a tap outside the climb, or a second one on a beat that has been scored.
pub type Outcome = stepped | shifted(Shift) | stumbled | ignored

// The slowest layer skips two beats, so a silence is a wait that has gone past the third.
const longest_stride = 3 * beat

pub type Climb {
  pub readonly mode: Mode,
  pub readonly rhythm: Rhythm = Rhythm {},
  pub readonly trail: Trail = Trail(),
  pub readonly tally: Tally = Tally(),
  pub readonly ending: Ending? = none,
  // The tick of the latest step, or the end of the latest silence.
  quiet_since: Int = -beat,
}

pub fn Climb.new(mode: Mode) -> Climb { Climb { mode } }

// Lets time pass with no tap.
pub fn Climb.advance(edit self, time: Int) {
  claim @tally.steps == old @tally.steps and identical(@rhythm, old @rhythm)
  claim @trail.taps.is_empty() or identical(@trail, old @trail) and identical(@tally, old @tally)
  claim if old @ending is not none { identical(self, old self) }

  while @ending is none {
    limit = @limit()
    silence = @rhythm.pulse.time_of(@quiet_since + longest_stride + beat)
    if time < min(limit.time, silence) { return }
    if limit.time <= silence {
      @ending = limit
    } else {
      @quiet_since += longest_stride
      @trail = Trail()
      @stumble(Stumble { time: silence, fault: :silence })
    }
  }
}

pub fn Climb.stop(edit self, time: Int) {
  @advance(time)
  if @ending is none { @ending = Ending { time: max(time, 0), cause: :stopped } }
}

pub fn Climb.tap(edit self, time: Int) -> Outcome {
  // A tap takes one step or none, and leaves the earlier steps as they were.
  spec before = old @tally.steps
  claim @tally.steps.size == before.size + (if result is :stepped | :shifted(_) { 1 } else { 0 })
  claim every i in 0..before.size { @tally.steps[i] == before[i] }

  // Only a shift changes the layer, and a shift takes four taps on that layer's beats in a row.
  claim result is :shifted(_) or identical(@rhythm, old @rhythm)
  claim if result is :shifted(shift) {
    old @beat_meant(time) is some(landed)
      and leads_up_to(old @trail.taps, landed.tick, old @rhythm.ladder.stride(shift.layer))
  }

  // A stray tap wipes the trail, so no shift is made of taps from both sides of it.
  claim if result == :stumbled { @trail.taps.is_empty() }

  // While the climb goes on, a tap inside the window of an unscored beat of the player's layer is a
  // step on that beat, whatever other beat is near, unless a move up is under way.
  claim if @ending is none and time >= -widest_window and old @rhythm.own_beat(time) is some(own) {
    if old @tally.is_fresh(own.time) and not old @trail.is_moving_up(old @rhythm.ladder) {
      result is :stepped | :shifted(_)
        and @tally.steps[before.size].step.time == own.time
        and @tally.steps[before.size].step.late == time - own.time
    }
  }

  // Even during a move up, a tap that lands on such a beat is a step.
  claim if @ending is none and time >= 0 and old @rhythm.landing(time) is some(landed) {
    if landed.tick % beat == 0 and old @tally.is_fresh(landed.time) {
      result is :stepped | :shifted(_)
    }
  }

  // A shift costs the player nothing.
  claim if result is :shifted(_) {
    @tally.combo == old @tally.combo + 1 and @tally.footing >= old @tally.footing
  }

  claim if old @ending is not none { identical(self, old self) }

  @advance(time)
  if @ending is not none or time < -widest_window { return :ignored }
  landing = @beat_meant(time) else return @stray(time)
  if not @tally.is_fresh(landing.time) { return :ignored }
  if not @trail.admits(landing.tick, @rhythm.ladder) { return @stray(time) }
  @step_on(landing, time)
}

// The latest shift and its time, if that's after `since`.
pub fn Climb.recent_shift(self, since: Int) -> (Shift, Int)? {
  for scored in reverse @tally.steps {
    if scored.step.time <= since { break }
    if scored.step.shift is some(shift) { return (shift, scored.step.time) }
  }

  none
}

// The beat that a tap is judged against. Where two layers' windows overlap, a tap can't show which
// it was meant for, so the player's own unscored beat comes first unless a move up is under way.
fn Climb.beat_meant(self, time: Int) -> Beat? {
  if not @trail.is_moving_up(@rhythm.ladder) and @rhythm.own_beat(time) is some(own) {
    if @tally.is_fresh(own.time) { return own }
  }

  @rhythm.landing(time)
}

fn Climb.step_on(edit self, landing: Beat, time: Int) -> Outcome {
  proved require @tally.is_fresh(landing.time)

  rhythm = @rhythm
  open = Shift.all.filter(shift => rhythm.is_open(shift, time))
  reading = @trail.follow(landing.tick, rhythm.ladder, open)
  @quiet_since = landing.tick
  shift = if reading is :shifted(made) { some(made) } else { none }
  if shift is some(made) {
    (@rhythm, @quiet_since) = rhythm.after(made, landing.tick)
    @trail = Trail.from(@quiet_since)
  }

  // The fault was in the taps before this one, so it's still a step, even if the player falls.
  if reading == :slipped { @stumble(Stumble { time, fault: :broken_stride }) }

  pace = @rhythm.pace(:followed, landing.time).round().to_int_clamped(0, Size.largest())
  @tally.add_step(Step { time: landing.time, late: time - landing.time, pace, shift })
  if shift is some(made) { :shifted(made) } else { :stepped }
}

fn Climb.stray(edit self, time: Int) -> Outcome {
  @trail = Trail()
  @stumble(Stumble { time, fault: :off_beat })
  :stumbled
}

fn Climb.stumble(edit self, stumble: Stumble) {
  @tally.add_stumble(stumble)
  if @tally.footing == 0 { @ending = Ending { time: stumble.time, cause: :fell } }
}

// How the climb will end if the player neither falls nor shifts.
pub fn Climb.limit(self) -> Ending {
  fade_time = @rhythm.fade_time()
  if @mode.length is some(length) and length <= fade_time {
    Ending { time: length, cause: :summit }
  } else {
    Ending { time: fade_time, cause: :faded }
  }
}
