// How figures are written, where more than one screen has them.

// A time as minutes and seconds.
pub fn clock_text(time: Int) -> Text {
  seconds = max(time, 0) / 1000
  "{seconds / 60}:{(seconds % 60).zero_pad(2)}"
}
