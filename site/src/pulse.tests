const walking = Pulse { pace: 100.0 }

test "the pace doubles every fifteen seconds" {
  expect walking.pace_at(15_000).is_near(200.0, 1e-9)
  expect walking.pace_at(45_000).is_near(800.0, 1e-9)
  expect walking.time_of_pace(400.0) == 30_000
}

test "beats fall where adding up the pace a millisecond at a time puts them" {
  var beats = 0.0, next = 1
  for time in 0..40_000 {
    beats += 100.0 * ((F64(time) + 0.5) / 15_000.0).exp2() / 60_000.0
    if beats < F64(next) { continue }
    expect (walking.time_of(next * beat) - time).abs() <= 1
    expect walking.ticks_at(time + 1).is_near(beats * 216.0, 0.001)
    next += 1
  }

  expect next == 193
}

test "recounting moves no beat" (from: u8, count: u8) {
  stride = each(72, 108, 432, 648)
  recounted = walking.recounted(Int(from) * beat, stride)
  expect recounted.time_of(Int(count) * beat)
    == walking.time_of(Int(from) * beat + Int(count) * stride)
}

test "a day of halving leaves the pace where it began" {
  var pulse = Pulse { pace: 200.0 }
  for _ in 0..24 * 60 * 4 {
    beats = (pulse.ticks_at(pulse.time_of_pace(400.0)) / 216.0).round().to_int_clamped()
    pulse = pulse.recounted(beats * beat, 2 * beat)
  }

  expect pulse.pace_at(86_400_000).is_near(200.0, 0.001)
}
