test "the spiral goes clockwise, once round in fifteen seconds, and outward" {
  expect spot_at(0) == Spot { x: 0.0, y: -26.0 }
  expect spot_at(3750) == Spot { x: 31.0, y: 0.0 }
  expect spot_at(15_000) == Spot { x: 0.0, y: -46.0 }
}

test "a step is an arc that starts on its beat" {
  expect step_path(Step { time: 15_000, pace: 200 }) == "M0 -46A46.3 46.3 0 0 1 4.36 -46.09"
}

test "the square holds every step, and no two turns touch" (time: u16, pace: u16) {
  width = step_width(Step { time: Int(time), pace: Int(pace) })
  expect radius_at(Int(time)) + width / 2.0 < extent(Int(time))
  expect width < radius_at(Int(time) + 15_000) - radius_at(Int(time))
}
