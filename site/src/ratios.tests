// Checks the part that the proofs leave out, which is turning a pace into a time.
import ./beats { is_time_of_beat, time_of_beat }
import ./layers { Layer }

// A shift is made this many beats after the last one, if its layer is open then.
data Move { shift: Shift, beats: u8 }

test "after any shifts, every layer has the right pace and strikes at the right times" (
  moves: List<Move>,
) {
  // These are in the opening layer's beats: where tick 0 is, and the stride of each layer from the
  // fastest down to the followed one.
  var rhythm = Rhythm {}, start = 0.0, strides: List<F64> = [0.125, 0.25, 0.5, 1.0]
  for move in moves {
    left = strides[3]
    (count, unit) = (3 + Int(move.beats), if move.shift == :up { Layer.one_up } else { :followed })
    split = if move.shift == :up { (left / strides[2]).round() } else { 1.0 }
    tapped = start + F64(count) / split * left
    now = time_of_beat(tapped)
    if not rhythm.is_open(move.shift, now) { continue }

    (shifted, renamed) = rhythm.after(move.shift, count * rhythm.ladder.stride(unit))
    expect is_time_of_beat(shifted.pulse.time_of(renamed), tapped)
    rhythm = shifted
    start += left * (F64(count) / split).floor()
    match move.shift {
      :up => strides = [strides[0] / 2.0] + strides[..3]
      :half => strides = strides[1..] + [2.0 * left]
      :third => strides = strides[1..] + [3.0 * left]
    }

    all_strides = strides + [2.0 * strides[3], 3.0 * strides[3]]
    for i, layer in Layer.all {
      stride = all_strides[i]
      pace = 100.0 * (F64(now) / 15_000.0).exp2() / stride
      expect rhythm.pace(layer, now).is_near(pace, 1e-6)

      struck = rhythm.beats(layer, time_of_beat(start) - 1, time_of_beat(start + 7.5 * stride))
      expect struck.size == 8
      for number, strike in struck {
        expect is_time_of_beat(strike.time, start + F64(number) * stride)
      }
    }
  }
}
