fn Tally.walk(edit self, count: Int, pace: Size = 100) {
  for _ in 0..count {
    time = (@steps.last()?.step.time else 0) + 500
    if @is_fresh(time) { @add_step(Step { time, pace }) }
  }
}

fn Tally.trip(edit self, time: Int) { @add_stumble(Stumble { time, fault: :off_beat }) }

test "the multiplier rises after every twenty steps, up to five" {
  var tally = Tally()
  tally.walk(21, pace: 129)
  expect tally.score == 20 * 12 + 24
  tally.walk(109, pace: 129)
  expect tally.score == 12 * (20 + 40 + 60 + 80 + 50 * 5)
}

test "a stumble ends the combo, and keeps the score" {
  var tally = Tally()
  tally.walk(25)
  tally.trip(13_000)
  tally.walk(1)
  expect (tally.score, tally.combo, tally.best_combo, tally.footing) == (310, 1, 25, 5)
}

test "a flurry of stumbles costs one foothold in each 700 ms" {
  var tally = Tally()
  for time in [0, 300, 699] { tally.trip(time) }
  expect tally.footing == 5
  tally.trip(700)
  expect tally.footing == 4
}

test "twenty steps in a row win a foothold back, but never a seventh" {
  var tally = Tally()
  tally.trip(0)
  tally.walk(19)
  expect tally.footing == 5
  tally.walk(1)
  expect tally.footing == 6
  tally.walk(20)
  expect tally.footing == 6
}

test "lateness is the mean over the steps" {
  var tally = Tally()
  expect tally.lateness() == 0
  for time, late in [40, -10, 30] {
    if tally.is_fresh(time) { tally.add_step(Step { time, late, pace: 100 }) }
  }

  expect tally.lateness() == 20
  expect tally.lateness(after: tally.steps.size) == 0
}
