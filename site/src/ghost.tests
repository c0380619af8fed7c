test "the ghost climbs for an hour with one unbroken combo" {
  var recording = Recording(:endless)
  for time in 0..=3_600_000 by 10_000 { play(edit recording, time) }
  climb = recording.climb
  expect climb.ending is none and climb.tally.stumbles.is_empty()
  expect climb.tally.combo == climb.tally.steps.size

  // An hour is 240 doublings, and each round of three drops divides the pace by twelve.
  shifts = climb.tally.steps.filter_map(scored => scored.step.shift)
  expect shifts[..4] == [:third, :half, :half, :third]
  expect shifts.size == 200
}

test "it climbs the same way at any frame rate" {
  var smooth = Recording(:sprint), jerky = Recording(:sprint)
  for time in -2000..=92_000 by 16 { play(edit smooth, time) }
  play(edit jerky, 92_000)
  expect smooth.climb == jerky.climb and smooth.climb.ending?.cause == :summit
}
