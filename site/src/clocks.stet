// How far a climb has got by its two clocks. The drums keep one, and taps are judged by the other,
// which is behind by the timing allowance. A pause winds both back, and may change the gap.
import ./saved { Delay }

// `earlier_steps` is how many of a climb's steps came before it last resumed with a new `delay`.
pub data Allowance { delay: Delay = 0, earlier_steps: Size = 0 }

pub type Clocks {
  pub readonly allowance: Allowance,
  // The furthest that the drums have got.
  pub readonly reached: Int,
  // The furthest that the judging has got, and where it had got to at the latest pause.
  pub readonly judged: Int,
  pub readonly paused_at: Int? = none,
  // How far past `paused_at` the run-up goes on, as it does if the allowance was lowered.
  pub readonly overrun: Size = 0,
}

pub fn Clocks.new(time: Int, delay: Delay) -> Clocks {
  claim result.allowance == Allowance { delay }

  Clocks { allowance: Allowance { delay }, reached: time, judged: time - delay }
}

// What taps are judged by when the drums are at `time`.
pub fn Clocks.judging(self, time: Int) -> Int { time - @allowance.delay }

// `time` is by the drums.
pub fn Clocks.advance(edit self, time: Int) {
  claim @allowance == old @allowance

  @reached = max(@reached, time)
  @judged = max(@judged, @judging(time))
}

// `steps` is how many the climb has so far.
pub fn Clocks.resume(edit self, delay: Delay, steps: Size) {
  claim @allowance.delay == delay
  claim @allowance.earlier_steps
    == if delay == old @allowance.delay { old @allowance.earlier_steps } else { steps }

  // A new allowance neither skips any of the climb nor has any of it judged twice.
  claim @judged == old @judged and @paused_at == old @judged

  // Nor does it cut the run-up short, by either clock.
  claim @reached == old @reached and @judged + @overrun == max(@judged, @reached - delay)

  if delay != @allowance.delay { @allowance = Allowance { delay, earlier_steps: steps } }
  @paused_at = @judged
  @overrun = max(@reached - delay - @judged, 0)
}
