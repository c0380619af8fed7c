// Ties a climb's time to the browser's.
import browser

// `origin` is the browser's time when the climb's was 0, and `now` is the climb's at the latest
// frame.
pub data Stopwatch { origin: F64, now: Int }

// This one reads `time` at this moment.
pub fn Stopwatch.new(time: Int) -> Stopwatch {
  Stopwatch { origin: window.performance.now() - F64(time), now: time }
}

pub fn Stopwatch.time_at(self, time_stamp: F64) -> Int {
  (time_stamp - @origin).round().to_int_clamped()
}
