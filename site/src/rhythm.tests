const opening = Rhythm {}

fn times(rhythm: Rhythm, layer: Layer, from: Int, until: Int) -> List<Int> {
  rhythm.beats(layer, from, until).map(found => found.time)
}

test "the slower layers strike on every second and every third beat" {
  expect times(opening, :followed, 0, 3400) == [0, 592, 1168, 1729, 2276, 2809, 3330]
  expect times(opening, :half, 0, 3400) == [0, 1168, 2276, 3330]
  expect times(opening, :third, 0, 3400) == [0, 1729, 3330]
  expect times(opening, :one_up, 0, 600) == [0, 298, 592]
}

test "cutting a stretch of time in two neither drops a beat nor plays one twice" (
  layer: Layer,
  cut: u8,
) {
  middle = 1100 + Int(cut)
  expect times(opening, layer, -2000, middle) + times(opening, layer, middle, 4000)
    == times(opening, layer, -2000, 4000)
}

test "after a doubling, each layer sounds as the one above it did" (time: u16) {
  later = Int(time) + 15_000
  expect opening.loudness(:half, later).is_near(opening.loudness(:followed, Int(time)), 1e-9)
  expect opening.loudness(:followed, later).is_near(opening.loudness(:one_up, Int(time)), 1e-9)
}

test "a layer fades in and away with no jump" {
  expect loudness_at(36.0) == 0.0 and 0.0 < loudness_at(37.0) < 0.05
  expect loudness_at(161.0) > 0.99
  expect loudness_at(720.0) == 0.0 and 0.0 < loudness_at(700.0) < 0.05
  expect opening.fade_time() == 42_720
}

test "a layer is open from 45 to 480 beats a minute" {
  expect opening.is_open(:half, 0)
  expect not opening.is_open(:third, 6400) and opening.is_open(:third, 6600)
  expect opening.is_open(:up, 18_900) and not opening.is_open(:up, 19_000)
}

test "a tap lands on the beat that it's near, and otherwise on none" {
  expect opening.landing(592 - 130)?.tick == 216 and opening.landing(592 + 130)?.tick == 216
  expect opening.landing(592 + 140) is none
  expect opening.landing(300) == Beat { tick: 108, time: 298 }
}

test "the window narrows as the beats close up" {
  // These beats are 150 ms apart, and the faster layer has gone.
  time = times(opening, :followed, 30_000, 30_200)[0]
  expect opening.landing(time + 55)?.time == time
  expect opening.landing(time + 70) is none
}

test "a shift moves no beat of the layer that's left or of the one that's joined" (
  shift: Shift,
  count: u8,
) {
  tick = 6 * Int(count) * 108 + (if shift == :up { 108 } else { 0 })
  now = opening.pulse.time_of(tick)
  (shifted, renamed) = opening.after(shift, tick)
  left = opening.ladder.left_behind(shift)
  expect shifted.pulse.time_of(renamed) == now
  expect times(shifted, left, now, now + 3000) == times(opening, :followed, now, now + 3000)
  if tick % 432 == 0 or shift != :half {
    expect times(shifted, :followed, now, now + 3000)
      == times(opening, shift.layer, now, now + 3000)
  }
}

test "the layers that a drop brings in start from silence" {
  (shifted, _) = opening.after(:half, 100 * 216)
  now = shifted.pulse.time_of(0)
  expect shifted.loudness(:half, now) < 0.001 and shifted.loudness(:third, now) < 0.001
  expect shifted.loudness(:followed, now).is_near(opening.loudness(:half, now), 1e-9)
  expect shifted.loudness(:half, now + 3001) == loudness_at(shifted.pace(:half, now + 3001))
}
