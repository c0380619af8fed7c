import ./beats { every_nth, time_of_beat }

// What the coach says just after the last of these taps.
fn said_after(beats: [F64]) -> Text {
  var climb = Climb(:endless), now = 0
  for number in beats {
    now = time_of_beat(number)
    _ = climb.tap(now)
  }

  advice(climb, now + 10).text
}

test "the count-in counts down to the first step" {
  expect advice(Climb(:sprint), time_of_beat(-3.0)).text == "Tap on the beat in 3…"
  expect advice(Climb(:sprint), -1).text == "Tap on the beat in 1…"
}

test "the advice grows more urgent with the pace" {
  expect said_after(every_nth(1, 0, 5)) == "Tap as each step reaches the line."
  expect said_after(every_nth(1, 0, 30)) == "Faster steps earn more. Stay as long as you dare."
  expect said_after(every_nth(1, 0, 70)) == "Tiring? Tap every 2nd or 3rd beat to drop."
  expect said_after(every_nth(1, 0, 160)) == "This layer is fading away. Drop now!"
}

test "a drop is talked through" {
  steady = every_nth(1, 0, 60)
  expect said_after(steady + [63.0]) == "Hold every 3rd beat for 2 more…"
  expect said_after(steady + [62.0, 64.0]) == "Hold every 2nd beat for 1 more…"
  expect said_after(steady + [62.0, 64.0, 66.0])
    == "Now on every 2nd beat. Your combo carries over."
  expect said_after(steady + [62.0, 64.0, 65.0]) == "You broke your stride."
  expect said_after(steady + [62.0, 64.0, 66.0, 69.0]) == "Off the beat."
}

test "of a stumble and a drop that come close together, the later one is reported" {
  steady = every_nth(1, 0, 80)
  expect said_after(steady + [80.5] + every_nth(2, 81, 87))
    == "Now on every 2nd beat. Your combo carries over."
  expect said_after(steady + [82.0, 84.0, 86.0, 89.0] + every_nth(2, 90, 98))
    == "Faster steps earn more. Stay as long as you dare."
}

expect [-5, 0, 9999, 61_000].map(clock_text) == ["0:00", "0:00", "0:09", "1:01"]
