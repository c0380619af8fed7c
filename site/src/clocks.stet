// How far a climb has got by its two clocks. The drums keep one, and taps are judged by the other,
// which is behind by the timing allowance. A pause winds both back, and may change the gap.
import ./saved { Delay }

pub type Clocks {
  pub readonly delay: Delay,
  // The furthest that the drums have got.
  pub readonly reached: Int,
  // The furthest that the judging has got, and where it had got to at the latest pause.
  pub readonly judged: Int,
  pub readonly paused_at: Int? = none,
  // How far past `paused_at` the run-up goes on, as it does if the allowance was lowered.
  pub readonly overrun: Size = 0,
}

pub fn Clocks.new(time: Int, delay: Delay) -> Clocks {
  claim result.delay == delay

  Clocks { delay, reached: time, judged: time - delay }
}

// `time` is by the drums.
pub fn Clocks.advance(edit self, time: Int) {
  claim @delay == old @delay

  @reached = max(@reached, time)
  @judged = max(@judged, time - @delay)
}

pub fn Clocks.resume(edit self, delay: Delay) {
  claim @delay == delay

  // A new allowance neither skips any of the climb nor has any of it judged twice.
  claim @judged == old @judged and @paused_at == old @judged

  // Nor does it cut the run-up short, by either clock.
  claim @reached == old @reached and @judged + @overrun == max(@judged, @reached - delay)

  @delay = delay
  @paused_at = @judged
  @overrun = max(@reached - delay - @judged, 0)
}
