// How far a climb has got by its two clocks. The drums keep one, and taps are judged by the other,
// which is behind by the timing allowance. A pause winds both back, and may change the gap.
import ./climb { Climb }
import ./recording { Recording, count_in, run_up_length }
import ./run_up { RunUp }
import ./timing { Allowance, Timing }

pub type Clocks {
  is_player: Bool,
  pub readonly allowance: Allowance = Allowance {},
  // How far the stair is drawn behind the drums.
  pub readonly stair_delay: Int = 0,
  // The furthest that the drums have got.
  pub readonly reached: Int,
  // The furthest that the judging has got.
  pub readonly judged: Int,
  // The latest pause's.
  run_up: RunUp? = none,
}
  // A ghost's climb and a replay never have an allowance.
  claim @is_player or @allowance.delay == 0 and @stair_delay == 0
  claim every method { @is_player == old @is_player }

pub fn Clocks.new(time: Int, timing: Timing, is_player: Bool = false) -> Clocks {
  claim result.is_player == is_player and result.allowance.earlier_steps == 0
  claim if is_player { result.goes_by(timing) }

  var clocks = Clocks { is_player, reached: time, judged: time }
  clocks.take_up(timing, 0)
  clocks.judged = clocks.judging(time)
  clocks
}

// What taps are judged by when the drums are at `time`.
pub fn Clocks.judging(self, time: Int) -> Int { time - @allowance.delay }

// When the run-up after a pause begins and ends, by the drums.
pub fn Clocks.run_up_start(self) -> Int { max(@run_up_end() - run_up_length, -count_in) }
pub fn Clocks.run_up_end(self) -> Int { @judged + @allowance.delay }

// `time` is by the drums.
pub fn Clocks.advance(edit self, time: Int) {
  claim @allowance == old @allowance and @stair_delay == old @stair_delay

  // A run-up leaves the judging where it stopped, so a pause inside one goes back to that point.
  claim if time <= (old self).run_up_end() { @judged == old @judged }

  @reached = max(@reached, time)
  @judged = max(@judged, @judging(time))
}

// `time` is by the drums.
pub fn Clocks.tap(self, edit recording: Recording, time: Int) {
  claim before Climb.tap(_, judged) { judged == time - @allowance.delay }

  // No tap in a run-up costs a combo or a foothold.
  claim if @run_up?.end == @judged and time < @run_up_end() {
    recording.climb.tally.combo >= (old recording).climb.tally.combo
      and recording.climb.tally.footing >= (old recording).climb.tally.footing
  }

  if @run_up is some(latest) {
    latest.screen(edit recording, @judging(time))
  } else {
    recording.tap(@judging(time))
  }
}

// A pause becomes a move only here, so a climb that's ended from one is kept and shared without it.
pub fn Clocks.resume(edit self, edit recording: Recording, timing: Timing) {
  // Every pause of a player's climb calls off any shift. A ghost and a replay just go on.
  claim if @is_player {
    recording.climb.is_starting_afresh or recording.climb.ending is not none
  } else {
    identical(recording, old recording)
  }

  spec steps = (old recording).climb.tally.steps.size
  claim if @is_player { @goes_by(timing) }
  claim @allowance.earlier_steps
    == if @allowance.delay == old @allowance.delay { old @allowance.earlier_steps } else { steps }

  // A new allowance neither skips any of the climb nor has any of it judged twice.
  claim @judged == old @judged and if @is_player { @run_up?.end == old @judged }
  claim before Climb.pause(_, time) { time == old @judged }

  // The run-up ends just where the judging stopped. It lasts two seconds, unless it would then
  // start before the count-in.
  claim @judging(@run_up_end()) == old @judged
  claim @run_up_start() == max(@run_up_end() - 2000, -2700) and @reached == old @reached

  if @is_player { @run_up = RunUp.from_pause(edit recording, @judged) }
  @take_up(timing, recording.climb.tally.steps.size)
}

fn Clocks.take_up(edit self, timing: Timing, steps: Size) {
  if not @is_player { return }
  if timing.delay != @allowance.delay {
    @allowance = Allowance { delay: timing.delay, earlier_steps: steps }
  }

  @stair_delay = if timing.holds_stair_back { timing.delay } else { 0 }
}

spec fn Clocks.goes_by(self, timing: Timing) -> Bool {
  @allowance.delay == timing.delay
    and @stair_delay == if timing.holds_stair_back { timing.delay } else { 0 }
}
