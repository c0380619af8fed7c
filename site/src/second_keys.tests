// Two keys that are pressed together are one tap.
import random
import ./beats { every_nth }
import ./climb { Climb }
import ./taps { climb_by, faults, figures, tap_at, tap_on }
import ./walker { Walker }

test "a second key, pressed late, isn't a step on the faster layer" {
  var climb = climb_by(every_nth(1, 0, 35))
  expect climb.tap(15_090) == :stepped and climb.tap(15_095) == :ignored
  tap_on(edit climb, every_nth(1, 37, 40))
  expect climb.tally.steps.size == 41 and figures(climb) == (1015, 41, 6)
  expect faults(climb).is_empty()
}

// Beat 6 falls at 3,330, and its window closes at 3,460.
test "a press is ignored for 30 ms after a step's tap, and an ignored one doesn't extend that" {
  last = each(3480, 3481)
  var climb = climb_by(every_nth(1, 0, 5))
  tap_at(edit climb, [3450] + each([], [3470]) + [last])
  tap_on(edit climb, [7.0, 8.0])
  expect figures(climb) == if last == 3480 { (96, 9, 6) } else { (96, 2, 5) }
  expect faults(climb) == if last == 3480 { [] } else { [:off_beat] }
}

test "two taps that are close together are both steps if each is in its own beat's window" {
  var climb = climb_by(every_nth(1, 0, 189))
  expect climb.tap(39_755) == :stepped and climb.tap(39_780) == :stepped
  expect climb.tally.steps.size == 192 and climb.tally.score == 31_044
}

// All three taps are inside the window of beat 38, and the first is taken for beat 37.5.
test "during a move up, a second key is ignored even inside the next beat's window" {
  var climb = climb_by(every_nth(1, 0, 36) + [36.5, 37.0])
  expect climb.tap(15_470) == :stepped and climb.tap(15_500) == :ignored
  expect climb.tap(15_501) == :shifted(:up) and faults(climb).is_empty()
}

// This plays a walk again. A press that's inside the next beat's window may be a step, so it's left
// out.
test "a second key with every tap changes nothing, at any pace or in any shift" (seed: u64) {
  var walker = Walker { dice: random.new(seed) }, doubled = Climb(:endless)
  while walker.time_of(0.0) < 60_000 { walker.wander() }

  for scored in walker.recording.climb.tally.steps {
    time = scored.step.time + scored.step.late
    _ = doubled.tap(time)
    second = time + walker.dice.below(31)
    is_in_next_window = doubled.rhythm.own_beat(second) is some(own) and own.time > scored.step.time
    if not is_in_next_window { expect doubled.tap(second) == :ignored }
  }

  expect doubled == walker.climb()
}
