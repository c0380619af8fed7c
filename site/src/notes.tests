import ./climb { Climb }
import ./ghost

test "layers that strike together are in whole-number ratios of pitch" {
  pitches = drums(Rhythm {}, 0, 1).map(note => note.pitch.round_to(6))
  expect pitches == [560.0, 280.0, 140.0, 70.0]

  // By beat 6 the layer at a third of the pace has faded in.
  together = drums(Rhythm {}, 3330, 3331)
  expect together.map(note => (note.pitch / together[4].pitch).round_to(6))
    == [12.0, 6.0, 3.0, 1.5, 1.0]
}

test "however long the climb, there's always a fast drum and a slow one" {
  var climb = Climb(:endless)
  for time in 0..600_000 by 5000 {
    ghost.play(edit climb, time)
    notes = drums(climb.rhythm, time, time + 2000)

    // The drums are sparsest at 240 + 120 + 80 a minute, as a layer three times faster dies away.
    expect 13 <= notes.size <= 55
    expect notes.any(note => note.pitch < 300.0) and notes.any(note => note.pitch > 330.0)
    expect notes.all(note => 0.0 < note.level < 0.5 and 50.0 < note.pitch < 1010.0)
  }
}
