import ./beats { every_nth, time_of_beat }
import ./climb { Cause, Ending }
import ./run_up { RunUp }
import ./samples { climb_a, ragged, stepped_off }

test "recording changes nothing in a climb, and its moves make it again" (mode: Mode, seed: u64) {
  (recording, climb) = ragged(mode, seed)
  expect recording.climb == climb
  expect Recording.of(mode, recording.moves) == recording
}

test "those climbs have every kind of move and of end, and moves that are out of order" {
  all = List.filled_by(200, seed => ragged(:sprint, u64(seed)).0)
  for kind in Kind.all {
    expect all.any(one => one.moves.any(move => move.kind == kind))
  }

  for cause in [Cause.summit, :fell, :stopped] {
    expect all.any(one => one.climb.ending?.cause == cause)
  }

  expect all.any(one => one.moves != one.moves.sorted_by(move => move.time))
}

// After beat 1, the silence falls on beat 5, at 2,809.
test "a tap that was judged after a silence that it came before still has that silence" {
  var recording = Recording(:endless)
  for number in [0.0, 1.0] { recording.tap(time_of_beat(number)) }
  recording.advance(2820)
  if each(true, false) {
    RunUp.from_pause(edit recording, 2820).screen(edit recording, 2800)
  } else {
    recording.tap(2800)
  }

  recording.stop(3000)
  again = Recording.of(:endless, recording.moves) else panic("it was played")
  expect again.climb.tally.stumbles.map(stumble => stumble.fault) == [:silence]
  expect again.climb.tally.steps.size == 3
}

test "frames, ignored taps and a second pause before the next step leave no trace" {
  var recording = Recording(:endless)
  recording.tap(-1000)
  for time in every_nth(1, 0, 5).map(time_of_beat) {
    recording.advance(time - 1)
    recording.tap(time)
    recording.tap(time + 5)
  }

  var paused = copy recording
  recording.stop(3000)
  expect recording == stepped_off(every_nth(1, 0, 5), 3000)
  for time in [2900, 2900, 2950] { paused.pause(time) }
  expect paused.moves == recording.moves[..6] + [Move { kind: :pause, time: 2900 }]
}

// The judging starts at -3,000 with the highest allowance.
test "a climb that was paused in its count-in opens again" {
  var recording = Recording(:endless)
  recording.pause(each(-3000, -2001, -1))
  for number in [0.5, 1.0] { recording.tap(time_of_beat(number)) }
  recording.stop(700)
  expect recording.climb.tally.steps.size == 1 and recording.climb.tally.stumbles.is_empty()
  expect Recording.of(:endless, recording.moves) == recording
}

test "stepping off comes no earlier than the last tap" {
  expect stepped_off([0.0, 1.0], 591).climb.ending == Ending { time: 592, cause: :stopped }
}

test "moves that nobody could have made are refused" {
  whole = climb_a().moves
  (taps, stop) = (whole[..96], whole[96])
  expect Recording.of(:endless, taps + [stop]) is not none
  expect Recording.of(:endless, []) is none and Recording.of(:endless, taps) is none
  expect Recording.of(:endless, whole + [Move { kind: :tap, time: 31_900 }]) is none
  expect Recording.of(:endless, taps + [Move { kind: :stop, time: 3000 }]) is none
  for extra in [
    taps[95],
    Move { kind: :tap, time: 250 },
    Move { kind: :wait, time: 31_750 },
    stop,
  ] {
    expect Recording.of(:endless, taps + [extra, stop]) is none
  }

  pause = Move { kind: :pause, time: 31_750 }
  expect Recording.of(:endless, taps + [pause, stop]) is not none
  expect Recording.of(:endless, taps + [pause, pause, stop]) is none
  expect Recording.of(:endless, [Move { kind: :pause, time: -5000 }] + whole) is none
}
