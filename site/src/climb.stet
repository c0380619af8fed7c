// One climb from its first beat to its end. This is where a tap is judged.
import ./layers { Shift, beat }
import ./rhythm { Beat, Rhythm, widest_window }
import ./tally { Step, Stumble, Tally }
import ./trail { Trail, breaks_stride, is_steady_but_for, kept_after, leads_up_to }

pub table Mode | title: Str | length: Int? {
  sprint       | "Sprint"   | 90_000
  endless      | "Endless"  | none
}

pub type Cause = summit | fell | faded | stopped
pub data Ending { time: Int, cause: Cause }

// `ignored` is for a tap outside the climb, a second one on a beat that has been scored, a second
// key that was pressed with a step's, or one on the faster layer's other beats after a pause.
pub type Outcome = stepped | shifted(Shift) | stumbled | ignored

// The slowest layer skips two beats, so a silence is a wait that has gone past the third.
const longest_stride = 3 * beat

// Keys that are pressed together go down within this many milliseconds.
const key_spread = 30

pub type Climb {
  pub readonly mode: Mode,
  pub readonly rhythm: Rhythm = Rhythm {},
  pub readonly trail: Trail = Trail(),
  pub readonly tally: Tally = Tally(),
  pub readonly ending: Ending? = none,
  // The tick of the latest step.
  scored_tick: Int? = none,
  // The tick of the latest step, or the end of the latest silence.
  quiet_since: Int = -beat,
  // This holds from a pause until the next step.
  pub readonly is_starting_afresh: Bool = false,
}
  // The player has fallen just when no foothold is left.
  claim (@tally.footing == 0) == (@ending?.cause == :fell)
  claim if @ending is some(ending) {
    match ending.cause {
      :summit => @mode == :sprint and ending.time == 90_000
      :fell => @tally.stumbles.last()?.time == ending.time
      :faded => ending.time == @rhythm.pulse.time_of_pace(720.0)
      :stopped => true
    }
  }
  // The trail holds the beats of the latest steps, with none left out. If it begins with the step
  // that made a shift, that one was timed before the pulse was recounted.
  claim @trail.taps.size <= @tally.steps.size
  claim every i, tick in @trail.taps {
    step = @tally.steps[@tally.steps.size - @trail.taps.size + i].step
    if step.shift is none { step.time == @rhythm.pulse.time_of(tick) } else { i == 0 }
  }
  claim (@scored_tick is none) == @tally.steps.is_empty()
  // The trail's latest beat is the latest to be scored, and a silence is counted from it.
  claim if @trail.taps.last() is some(tick) { @scored_tick == tick and @quiet_since == tick }
  // Only a move up leaves the player's beats. One in threes has its fourth tap on one of them.
  claim if @trail.is_moving_up(@rhythm.ladder) {
    @trail.taps[0] % (if @rhythm.ladder.one_up == 2 { beat / 2 } else { beat }) == 0
  } else {
    every tick in @trail.taps { tick % beat == 0 }
  }
  claim if @is_starting_afresh { @trail.taps.is_empty() }
  // No method, even one that's added later, changes a climb that's over, takes a step back, or
  // changes the layer without a step that makes a shift.
  claim every method {
    (old @ending is none or identical(self, old self))
      and @mode == old @mode
      and (old @tally.steps).is_prefix_of(@tally.steps)
      and (identical(@rhythm, old @rhythm)
        or @tally.steps.size == old @tally.steps.size + 1
          and @tally.steps[@tally.steps.size - 1].step.shift is not none)
  }
  // No method scores a beat twice. Each step is on a later tick than the one before, unless it
  // makes a shift, which renames the ticks. `tap` has the claim for those.
  claim every method {
    if @tally.steps.size == old @tally.steps.size {
      @scored_tick == old @scored_tick
    } else {
      @tally.steps.size == old @tally.steps.size + 1
        and @trail.taps.last() is some(tick)
        and (@tally.steps[@tally.steps.size - 1].step.shift is not none
          or if old @scored_tick is some(earlier) { earlier < tick })
    }
  }

pub fn Climb.new(mode: Mode) -> Climb { Climb { mode } }

// Lets time pass with no tap.
pub fn Climb.advance(edit self, time: Int) {
  claim @tally.steps == old @tally.steps and identical(@rhythm, old @rhythm)
  claim @trail.taps.is_empty() or identical(@trail, old @trail) and identical(@tally, old @tally)
  claim @is_starting_afresh == old @is_starting_afresh
  claim if @tally.stumbles.size == old @tally.stumbles.size and @ending is none {
    identical(self, old self)
  }

  // Waiting costs nothing until four beats have gone by.
  claim if old @ending is none and time < old @silence_time() {
    identical(@tally, old @tally) and @trail == old @trail
  }

  // Then it's a silence, and another for each three beats more. Each costs one foothold at most.
  spec earlier = old @tally.stumbles
  claim earlier.is_prefix_of(@tally.stumbles)
  claim every i in earlier.size..@tally.stumbles.size {
    due = (old self).silence_time(after: i - earlier.size)
    @tally.stumbles[i] == Stumble { time: due, fault: :silence } and due <= time
  }

  claim @tally.combo == if @tally.stumbles.size > earlier.size { 0 } else { old @tally.combo }
  claim @quiet_since - old @quiet_since == 3 * beat * (@tally.stumbles.size - earlier.size)
  claim 0 <= old @tally.footing - @tally.footing <= @tally.stumbles.size - earlier.size

  // The climb never ends ahead of time, and never goes on past its limit or an unpunished silence.
  claim if old @ending is none and @ending is some(ending) {
    ending.time <= time
      and ending.cause != :stopped
      and (ending.cause == :fell or ending.time <= @silence_time())
      and ending.time <= @rhythm.pulse.time_of_pace(720.0)
      and (@mode == :endless or ending.time <= 90_000)
  }

  claim if @ending is none {
    time < @silence_time()
      and time < @rhythm.pulse.time_of_pace(720.0)
      and (@mode == :endless or time < 90_000)
  }

  while @ending is none {
    invariant @quiet_since == old @quiet_since + 3 * beat * (@tally.stumbles.size - earlier.size)

    limit = @limit()
    silence = @rhythm.pulse.time_of(@quiet_since + longest_stride + beat)
    if time < min(limit.time, silence) { return }
    if limit.time <= silence {
      @ending = limit
    } else {
      @quiet_since += longest_stride
      @trail = Trail()
      @stumble(Stumble { time: silence, fault: :silence })
    }
  }
}

pub fn Climb.stop(edit self, time: Int) {
  // Stepping off ends the climb, costs no more than waiting does, and replaces no other ending.
  spec found = (old self).advanced(time)
  claim identical(@tally, found.tally)
  claim @ending == some(found.ending else Ending { time: max(time, 0), cause: :stopped })

  @advance(time)
  if @ending is none { @ending = Ending { time: max(time, 0), cause: :stopped } }
}

// A pause calls off any shift that's under way, and the next step starts afresh. Otherwise taps
// along with the run-up could finish a shift that a slip began, or break its stride. A climb knows
// nothing of the run-up itself, since run_up.stet screens those taps before they get here.
pub fn Climb.pause(edit self, time: Int) {
  // It costs no more than waiting does, and doesn't move the next silence.
  spec found = (old self).advanced(time)
  claim identical(@tally, found.tally) and @ending == found.ending
  claim @silence_time() == found.silence_time() and identical(@rhythm, found.rhythm)
  claim found.ending is none or identical(self, found)

  // No step from before it is left to count toward a shift, or to set a stride.
  claim if @ending is none { @is_starting_afresh and @trail.taps.is_empty() }

  @advance(time)
  if @ending is none { (@trail, @is_starting_afresh) = (Trail(), true) }
}

pub fn Climb.tap(edit self, time: Int) -> Outcome {
  // `found` is the climb once the time up to the tap has passed, which `advance` has claims about.
  spec before = old @tally.steps
  spec found = (old self).advanced(time)
  spec is_in_climb = found.ending is none and time >= -widest_window
  spec meant = found.beat_meant(time)
  spec ladder = found.rhythm.ladder
  spec open = Shift.all.filter(shift => found.rhythm.is_open(shift, time))

  // Steps

  // Keys that are pressed together are one tap. A press up to 30 ms after the latest step's does
  // nothing, unless it's for the player's own next beat, with no move up under way.
  spec is_second_key = before.last() is some(last)
    and 0 <= time - (last.step.time + last.step.late) <= 30
    and (found.is_moving_up()
      or not (found.rhythm.own_beat(time) is some(own) and found.is_unscored(own)))
  claim if is_second_key { identical(self, found) }

  // A tap takes one step or none, and leaves the earlier steps as they were.
  claim @tally.steps.size == before.size + (if result is :stepped | :shifted(_) { 1 } else { 0 })
  claim every i in 0..before.size { @tally.steps[i] == before[i] }

  // No beat is scored twice, however its time is rounded.
  claim if result is :stepped | :shifted(_) and old @scored_tick is some(earlier) {
    meant is some(landed) and earlier < landed.tick
  }

  // A tap during the climb, inside the window of an unscored beat of the player's layer, is a step
  // on that beat, whatever other beat is near, unless a move up is under way.
  claim if is_in_climb and found.rhythm.own_beat(time) is some(own) {
    if found.is_unscored(own) and not found.is_moving_up() {
      result is :stepped | :shifted(_)
        and @tally.steps[before.size].step.time == own.time
        and @tally.steps[before.size].step.late == time - own.time
    }
  }

  // Even during a move up, a tap that lands on such a beat is a step, unless it's a second key.
  claim if is_in_climb and not is_second_key and found.rhythm.landing(time) is some(landed) {
    if landed.tick % beat == 0 and found.is_unscored(landed) { result is :stepped | :shifted(_) }
  }

  // Every step is on the beat that its tap was taken for, and is marked if it made a shift.
  claim if result is :stepped | :shifted(_) {
    step = @tally.steps[before.size].step
    meant is some(landed)
      and found.rhythm.is_beat_of(:one_up, landed)
      and (step.time, step.late) == (landed.time, time - landed.time)
      and if result is :shifted(shift) { step.shift == shift } else { step.shift is none }
  }

  // Only such a key is ignored, or a tap outside the climb, on a scored beat, or on one that only
  // the faster layer has after a pause. It changes nothing.
  claim (result == :ignored)
    == (not is_in_climb
      or is_second_key
      or meant is some(landed)
        and (not found.is_unscored(landed) or old @is_starting_afresh and landed.tick % beat != 0))
  claim if result == :ignored { identical(self, found) }

  // That lasts until the next step, which is on the player's own layer. It starts afresh, so no
  // shift is made of taps from both sides of the pause, and it breaks no stride.
  claim @is_starting_afresh == (old @is_starting_afresh and @tally.steps.size == before.size)
  claim if old @is_starting_afresh and result is :stepped | :shifted(_) {
    result == :stepped
      and meant is some(landed)
      and landed.tick % beat == 0
      and @trail.taps == [landed.tick]
      and @tally.stumbles == found.tally.stumbles
  }

  // Points

  // A step earns a point for each 10 beats a minute of the layer that it leaves the player on.
  // That's multiplied by one more for each 20 steps in a row before it, and by five at most.
  claim if result is :stepped | :shifted(_) {
    scored = @tally.steps[before.size]
    scored.step.pace == @whole_pace(scored.step.time)
      and scored.points == scored.step.pace / 10 * min(1 + (@tally.combo - 1) / 20, 5)
      and @tally.score == old @tally.score + scored.points
  } else {
    @tally.score == old @tally.score
  }

  // A stumble of any kind ends the combo, and nothing else does.
  claim @tally.combo
    == (if @tally.stumbles == old @tally.stumbles { old @tally.combo } else { 0 })
      + (@tally.steps.size - before.size)

  // Shifts

  // Only a shift changes the layer, and a shift takes four taps on that layer's beats in a row.
  claim result is :shifted(_) or identical(@rhythm, old @rhythm)
  claim if result is :shifted(shift) {
    old @beat_meant(time) is some(landed)
      and leads_up_to(old @trail.taps, landed.tick, old @rhythm.ladder.stride(shift.layer))
  }

  // Four such taps always make one, if the layer is open and the fourth isn't in doubt. The first
  // three stay on the trail.
  claim if is_in_climb
      and not is_second_key
      and meant is some(landed)
      and found.is_unscored(landed) {
    every shift: Shift {
      (result == :shifted(shift))
        == (open.has(shift)
          and found.rhythm.can_shift_on(shift, landed.tick)
          and leads_up_to(found.trail.taps, landed.tick, ladder.stride(shift.layer))
          and not found.is_in_doubt(landed, time))
    }
  }

  // Five always do. After a fourth that's in doubt, the faster layer's next beat would complete the
  // move, and it's one of the player's own, where no tap is in doubt.
  claim if result == :stepped and meant is some(landed) and open.has(:up) {
    stride = ladder.stride(:one_up)
    if leads_up_to(found.trail.taps, landed.tick, stride) {
      leads_up_to(@trail.taps, landed.tick + stride, stride) and (landed.tick + stride) % beat == 0
    }
  }

  claim if result == :stepped and meant is some(landed) {
    @trail.taps == kept_after(found.trail.taps, landed.tick, ladder, open)
  }

  // A shift leaves the player on the layer that was tapped, as ratios.stet proves of `after`.
  claim if result is :shifted(shift) and meant is some(landed) {
    (rhythm, renamed) = found.rhythm.after(shift, landed.tick)
    identical(@rhythm, rhythm) and @trail.taps == [renamed]
  }

  // One stray tap never shifts. Wherever it falls, and whatever stride the others keep, the player
  // is moved to no layer but the one with that stride.
  claim if result is :shifted(shift) and meant is some(landed) {
    every stray: Int {
      every stride: Int {
        if is_steady_but_for(found.trail.taps + [landed.tick], stray, stride) {
          stride == ladder.stride(shift.layer) and stride != beat
        }
      }
    }
  }

  // Nor does a tap that may have been meant for the player's own unscored beat make a shift as any
  // other beat.
  claim if result is :shifted(_) and found.rhythm.own_beat(time) is some(own) {
    not found.is_unscored(own) or meant is some(landed) and landed.tick % beat == 0
  }

  // A shift costs the player nothing.
  claim if result is :shifted(_) {
    @tally.combo == old @tally.combo + 1 and @tally.footing >= old @tally.footing
  }

  // Stumbles

  // A tap is off the beat just when it's on none, or on one that only the faster layer has and
  // doesn't follow a step. It wipes the trail, so no shift is made of taps from both sides of it.
  spec is_on_beat = meant is some(landed)
    and (landed.tick % beat == 0 or found.trail.taps.last() == landed.tick - ladder.stride(:one_up))
  claim (result == :stumbled) == (result != :ignored and not is_on_beat)
  claim if result == :stumbled {
    @tally.stumbles == found.tally.stumbles + [Stumble { time, fault: :off_beat }]
      and @trail.taps.is_empty()
  }

  // Only a step puts off the next silence.
  claim if result == :stumbled { @quiet_since == found.quiet_since }

  // A step is a stumble too just when it breaks the stride.
  claim if result is :stepped | :shifted(_) and meant is some(landed) {
    is_slip = breaks_stride(found.trail.taps, landed.tick, ladder, open)
    @tally.stumbles
      == found.tally.stumbles + if is_slip { [Stumble { time, fault: :broken_stride }] } else { [] }
  }

  // A player who keeps to their layer's beats in a row loses nothing.
  claim if is_in_climb and found.rhythm.own_beat(time) is some(own) {
    if found.is_unscored(own) and found.trail.taps == [own.tick - beat] {
      result == :stepped and @tally.stumbles == found.tally.stumbles and @ending is none
    }
  }

  // A tap costs a foothold only by a stumble of its own, and ends the climb only if that's the
  // last.
  claim found.tally.footing - @tally.footing <= @tally.stumbles.size - found.tally.stumbles.size
  claim if found.ending is none and @ending is some(ending) {
    ending == Ending { time, cause: :fell }
      and found.tally.footing == 1
      and @tally.stumbles.size == found.tally.stumbles.size + 1
  }

  @advance(time)
  if @ending is not none or time < -widest_window or @is_second_key(time) { return :ignored }
  landing = @beat_meant(time) else return @stray(time)
  if not @is_unscored(landing) or @is_starting_afresh and landing.tick % beat != 0 {
    return :ignored
  }

  if not @trail.admits(landing.tick, @rhythm.ladder) { return @stray(time) }
  @step_on(landing, time)
}

// At the fastest paces two windows are closer than `key_spread`, so the next beat's is excepted.
fn Climb.is_second_key(self, time: Int) -> Bool {
  last = @tally.steps.last()?.step else return false
  if not (0 <= time - (last.time + last.late) <= key_spread) { return false }
  @is_moving_up() or not @is_in_own_window(time)
}

// Whether a tap is inside the window of an unscored beat of the player's layer.
fn Climb.is_in_own_window(self, time: Int) -> Bool {
  @rhythm.own_beat(time) is some(own) and @is_unscored(own)
}

// A beat's time alone can't tell, since a shift's recounted pulse may round it the other way.
pub fn Climb.is_unscored(self, strike: Beat) -> Bool {
  claim result
    == (@tally.is_fresh(strike.time) and if @scored_tick is some(tick) { tick < strike.tick })

  if @scored_tick is some(latest) and strike.tick <= latest { return false }
  @tally.is_fresh(strike.time)
}

pub fn Climb.is_moving_up(self) -> Bool { @trail.is_moving_up(@rhythm.ladder) }

// The beat that a tap is judged against. Where two layers' windows overlap, a tap can't show which
// it was meant for, so the player's own unscored beat comes first unless a move up is under way.
pub fn Climb.beat_meant(self, time: Int) -> Beat? {
  spec is_own = not @is_moving_up() and @rhythm.own_beat(time) is some(own) and @is_unscored(own)
  claim result == if is_own { @rhythm.own_beat(time) } else { @rhythm.landing(time) }

  if not @is_moving_up() and @rhythm.own_beat(time) is some(own) {
    if @is_unscored(own) { return own }
  }

  @rhythm.landing(time)
}

// Whether a tap that's taken for a beat that only the faster layer has could as well be an early
// one on the player's own. After a stray tap, that's just what it is.
fn Climb.is_in_doubt(self, landing: Beat, time: Int) -> Bool {
  claim result
    == (landing.tick % beat != 0 and @rhythm.own_beat(time) is some(own) and @is_unscored(own))

  landing.tick % beat != 0 and @is_in_own_window(time)
}

fn Climb.step_on(edit self, landing: Beat, time: Int) -> Outcome {
  proved require @ending is none and @is_unscored(landing)
  proved require landing.time == @rhythm.pulse.time_of(landing.tick)
  proved require @trail.admits(landing.tick, @rhythm.ladder)
  proved require landing.tick % beat == 0 or @rhythm.is_open(:up, time)

  rhythm = @rhythm
  open = Shift.all.filter(shift => rhythm.is_open(shift, time))
  var trail = @trail
  reading =
    trail.follow(landing.tick, rhythm.ladder, open, is_in_doubt: @is_in_doubt(landing, time))

  // The fault was in the taps before this one, so it's still a step, even if the player falls.
  if reading == :slipped { @stumble(Stumble { time, fault: :broken_stride }) }

  (@trail, @quiet_since, @is_starting_afresh) = (trail, landing.tick, false)
  shift = if reading is :shifted(made) { some(made) } else { none }
  if shift is some(made) {
    (@rhythm, @quiet_since) = rhythm.after(made, landing.tick)
    @trail = Trail.from(@quiet_since)
  }

  @scored_tick = @quiet_since
  pace = @rhythm.pace(:followed, landing.time).round().to_int_clamped(0, Size.largest())
  @tally.add_step(Step { time: landing.time, late: time - landing.time, pace, shift })
  if shift is some(made) { :shifted(made) } else { :stepped }
}

fn Climb.stray(edit self, time: Int) -> Outcome {
  proved require @ending is none

  @trail = Trail()
  @stumble(Stumble { time, fault: :off_beat })
  :stumbled
}

fn Climb.stumble(edit self, stumble: Stumble) {
  proved require @ending is none

  @tally.add_stumble(stumble)
  if @tally.footing == 0 { @ending = Ending { time: stumble.time, cause: :fell } }
}

// How the climb will end if the player neither falls nor shifts.
pub fn Climb.limit(self) -> Ending {
  fade_time = @rhythm.fade_time()
  if @mode.length is some(length) and length <= fade_time {
    Ending { time: length, cause: :summit }
  } else {
    Ending { time: fade_time, cause: :faded }
  }
}

// Only claims use the rest of this file.

// The climb as a tap at `time` finds it.
fn Climb.advanced(self, time: Int) -> Climb {
  var climb = copy self
  climb.advance(time)
  climb
}

// When the wait becomes a silence, or becomes one again after so many more.
fn Climb.silence_time(self, after: Int = 0) -> Int {
  @rhythm.pulse.time_of(@quiet_since + (4 + 3 * after) * beat)
}

// The pace of the player's layer, to the nearest whole number.
fn Climb.whole_pace(self, time: Int) -> Size {
  @rhythm.pace(:followed, time).round().to_int_clamped(0, Size.largest())
}
