// The tests' own account of when the beats fall. It shares no code with the page's.

// The time of a beat of the opening layer, which starts at 100 a minute and doubles in 15 seconds.
pub fn time_of_beat(number: F64) -> Int { exact_time(number).round().to_int_clamped() }

// Among a billion beats, one falls so near half a millisecond that it may be rounded either way.
pub fn is_time_of_beat(time: Int, number: F64) -> Bool {
  F64(time).is_near(exact_time(number), 0.500_001)
}

fn exact_time(number: F64) -> F64 {
  beats_in_first_doubling = 25.0 / F64(2).ln()
  15_000.0 * (1.0 + number / beats_in_first_doubling).log2()
}

pub fn opening_pace_at(time: Int) -> F64 { 100.0 * (F64(time) / 15_000.0).exp2() }

// The beat of the opening layer that's nearest to `time`.
pub fn beat_near(time: F64) -> Int {
  (25.0 / F64(2).ln() * ((time / 15_000.0).exp2() - 1.0)).round().to_int_clamped()
}

// The beats from `first` to `last`, taking one in every `stride`.
pub fn every_nth(stride: Int, first: Int, last: Int) -> List<F64> {
  List.filled_by((last - first) / stride + 1, i => F64(first + i * stride))
}
