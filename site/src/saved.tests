// People have this in their browsers, so it has to go on being read.
test "the settings are stored side by side in one object" {
  text = `{"is_muted":true,"delay":-100,"holds_stair_back":true}`
  held = Timing { delay: -100, holds_stair_back: true }
  muted = Settings { is_muted: true, timing: format.Flat(held) }
  expect json.encode(muted) == text and json.try_decode<Settings>(text) == muted
}
