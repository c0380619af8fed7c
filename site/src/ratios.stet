// Proves that the whole-number ratios of layers.stet carry over to the real speeds.
//
// Floats round, so these hold to a millionth of a beat a minute, and within limits that are far
// beyond any climb's: the followed layer has faded away by 720 beats a minute, and in 60,000 ticks.
import ./layers { Shift, beat }
import ./pulse { Pulse }
import ./rhythm { Rhythm }

type Tick = Int where -1_000_000 <= it <= 1_000_000
type Count = Int where -1000 <= it <= 1000

spec fn is_sane(pace: F64) -> Bool { 1.0 <= pace <= 10_000.0 }

spec fn is_times(fast: F64, ratio: Int, slow: F64) -> Bool { fast.is_near(F64(ratio) * slow, 1e-6) }

// At any moment, each layer goes two or three times as fast as the one below it.
pub proof fn paces_are_in_ratio(rhythm: Rhythm, time: Int) {
  require is_sane(rhythm.pulse.pace_at(time))

  spec (ladder, own) = (rhythm.ladder, rhythm.pace(:followed, time))
  claim is_times(own, 1, rhythm.pulse.pace_at(time))
  claim is_times(own, 2, rhythm.pace(:half, time)) and is_times(own, 3, rhythm.pace(:third, time))
  claim is_times(rhythm.pace(:one_up, time), ladder.one_up, own) by { cases ladder.one_up }
  claim is_times(rhythm.pace(:two_up, time), ladder.two_up, rhythm.pace(:one_up, time)) by {
    cases ladder.one_up
    cases ladder.two_up
  }

  claim is_times(rhythm.pace(:three_up, time), ladder.three_up, rhythm.pace(:two_up, time)) by {
    cases ladder.one_up
    cases ladder.two_up
    cases ladder.three_up
  }
}

// The pace on `tick` of a layer whose beats are `stride` ticks apart. Since a pace only ever rises,
// two beats of one layer that have the same pace come at the same moment.
spec fn pace_on(pulse: Pulse, tick: Int, stride: Int) -> F64 {
  pulse.pace_on(tick) * F64(beat) / F64(stride)
}

// Counting from the tap that made a shift, each beat of the layer that's now followed has the pace
// that the tapped layer would have had on it.
pub proof fn a_shift_joins_the_tapped_layer(
  rhythm: Rhythm,
  shift: Shift,
  tick: Tick,
  count: Count,
) {
  require is_sane(rhythm.pulse.pace), rhythm.can_shift_on(shift, tick)

  spec (shifted, stride) = (rhythm.after(shift, tick), rhythm.ladder.stride(shift.layer))
  claim shifted.0.pulse.pace_on(shifted.1 + count * beat)
    .is_near(pace_on(rhythm.pulse, tick + count * stride, stride), 1e-6)

  recounting_keeps_paces(
    rhythm.pulse,
    tick - tick.floor_mod(beat),
    stride,
    tick + count * stride,
    shifted.1 + count * beat,
  )
}

// The layer that's left goes on as it would have, from its latest beat.
pub proof fn a_shift_keeps_the_layer_left(rhythm: Rhythm, shift: Shift, tick: Tick, count: Count) {
  require is_sane(rhythm.pulse.pace)

  spec (shifted, stride) = (rhythm.after(shift, tick).0, rhythm.ladder.stride(shift.layer))
  spec latest = tick - tick.floor_mod(beat)
  spec left_stride = shifted.ladder.stride(rhythm.ladder.left_behind(shift))
  claim shifted.pulse.start.round().to_int_clamped() == rhythm.pulse.time_of(latest)
  claim shifted.pulse.pace_on(count * left_stride)
    .is_near(pace_on(rhythm.pulse, latest + count * beat, stride), 1e-6)

  recounting_keeps_paces(rhythm.pulse, latest, stride, latest + count * beat, count * left_stride)
}

proof fn recounting_keeps_paces(pulse: Pulse, from: Int, stride: Int, tick: Int, renamed: Int) {
  require is_sane(pulse.pace), from.abs() <= 2_000_000, tick.abs() <= 2_000_000
  require stride is 72 | 108 | 432 | 648, renamed * stride == (tick - from) * beat

  claim pulse.recounted(from, stride).pace_on(renamed).is_near(pace_on(pulse, tick, stride), 1e-6)
}
