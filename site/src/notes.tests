import ./beats { every_nth, time_of_beat }
import ./climb { Climb }
import ./ghost
import ./recording { Recording }

test "layers that strike together are in whole-number ratios of pitch" {
  pitches = drums(Rhythm {}, 0, 1).map(note => note.pitch.round_to(6))
  expect pitches == [560.0, 280.0, 140.0, 70.0]

  // By beat 6 the layer at a third of the pace has faded in.
  together = drums(Rhythm {}, 3330, 3331)
  expect together.map(note => (note.pitch / together[4].pitch).round_to(6))
    == [12.0, 6.0, 3.0, 1.5, 1.0]
}

test "however long the climb, there's always a fast drum and a slow one" {
  var recording = Recording(:endless)
  for time in 0..600_000 by 5000 {
    ghost.play(edit recording, time)
    notes = drums(recording.climb.rhythm, time, time + 2000)

    // The drums are sparsest at 240 + 120 + 80 a minute, as a layer three times faster dies away.
    expect 13 <= notes.size <= 55
    expect notes.any(note => note.pitch < 300.0) and notes.any(note => note.pitch > 330.0)
    expect notes.all(note => 0.0 < note.level < 0.5 and 50.0 < note.pitch < 1010.0)
  }
}

// The drum whose beats are `stride` of the opening layer's, from just after beat `from` to `until`.
fn drum_of(climb: Climb, stride: Int, from: Int, until: Int) -> List<Note> {
  drums(climb.rhythm, time_of_beat(F64(from)) + 1, time_of_beat(F64(until)) + 1).filter(
    note => note.pitch.is_near(140.0 * (F64(note.time) / 15_000.0).exp2() / F64(stride), 0.01)
  )
}

test "wherever a drop is made, and the move back up, both drums are on the player's beats" {
  stride = each(2, 3)
  dropped = each(60..66)
  var climb = Climb(:endless)
  beats = every_nth(1, 0, dropped - 3 * stride) + every_nth(stride, dropped - 2 * stride, dropped)
  for number in beats { _ = climb.tap(time_of_beat(number)) }
  after_drop = copy climb
  for number in every_nth(1, dropped + 1, dropped + 3) { _ = climb.tap(time_of_beat(number)) }

  // The slow drum's level at the end, and the fast one's, after the drop and after the move up.
  until = dropped + 12
  var levels = List<F64>()
  for shifted in [after_drop, climb] {
    for apart in [stride, 1] {
      notes = drum_of(shifted, apart, dropped, until)
      expect notes.map(note => note.time)
        == every_nth(apart, dropped + apart, until).map(time_of_beat)
      levels.push(notes[notes.size - 1].level)
    }
  }

  // Whichever drum the player isn't following is the quieter for it.
  expect (levels[2] / levels[0]).is_near(0.65, 1e-9) and (levels[1] / levels[3]).is_near(0.65, 1e-9)
}
