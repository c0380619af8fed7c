// How far a climb has got by its two clocks. The drums keep one, and taps are judged by the other,
// which is behind by the timing allowance. A pause winds both back, and may change the gap.
import ./timing { Allowance, Timing }

// How long before its first beat a climb starts.
pub const count_in = 2700

// How far the clocks are wound back after a pause.
pub const run_up_length = 2000

pub type Clocks {
  pub readonly allowance: Allowance = Allowance {},
  // How far the stair is drawn behind the drums.
  pub readonly stair_delay: Int = 0,
  // The furthest that the drums have got.
  pub readonly reached: Int = -count_in,
  // The furthest that the judging has got.
  pub readonly judged: Int = -count_in,
}

pub fn Clocks.new(timing: Timing) -> Clocks {
  claim result.goes_by(timing) and result.allowance.earlier_steps == 0

  var clocks = Clocks {}
  clocks.take_up(timing, 0)
  clocks.judged = clocks.judging(-count_in)
  clocks
}

// What taps are judged by when the drums are at `time`.
pub fn Clocks.judging(self, time: Int) -> Int { time - @allowance.delay }

// When the run-up after a pause begins and ends, by the drums.
pub fn Clocks.run_up_start(self) -> Int { max(@run_up_end() - run_up_length, -count_in) }
pub fn Clocks.run_up_end(self) -> Int { @judged + @allowance.delay }

// `time` is by the drums.
pub fn Clocks.advance(edit self, time: Int) {
  claim @allowance == old @allowance and @stair_delay == old @stair_delay

  // A run-up leaves the judging where it stopped, so a pause inside one goes back to that point.
  claim if time <= (old self).run_up_end() { @judged == old @judged }

  @reached = max(@reached, time)
  @judged = max(@judged, @judging(time))
}

// Goes by `timing` from here on, in a climb that has so many steps.
pub fn Clocks.take_up(edit self, timing: Timing, steps: Size) {
  if timing.delay != @allowance.delay {
    @allowance = Allowance { delay: timing.delay, earlier_steps: steps }
  }

  @stair_delay = if timing.holds_stair_back { timing.delay } else { 0 }
}

pub spec fn Clocks.goes_by(self, timing: Timing) -> Bool {
  @allowance.delay == timing.delay
    and @stair_delay == if timing.holds_stair_back { timing.delay } else { 0 }
}
