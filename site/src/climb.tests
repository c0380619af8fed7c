import random
import ./beats { beat_near, every_nth, opening_pace_at, time_of_beat }
import ./taps { climb_by, faults, figures, shifts, tap_at, tap_on }
import ./walker { Walker }

test "a tap where every layer strikes scores once, and a second one there scores nothing" {
  var climb = climb_by(every_nth(1, 0, 5))
  expect climb.tally.score == 10 + 10 + 10 + 10 + 11 + 11
  expect climb.tap(time_of_beat(6.0) - 20) == :stepped
  expect climb.tap(time_of_beat(6.0) + 20) == :ignored
  expect climb.tally.score == 62 + 11 and climb.tally.combo == 7
}

test "a drop is recognized from any beat, and carries the combo" {
  stride = each(2, 3)
  from = each(60..66)
  climb = climb_by(every_nth(1, 0, from) + every_nth(stride, from + stride, from + 10 * stride))
  expect shifts(climb) == [if stride == 2 { Shift.half } else { Shift.third }]
  expect climb.tally.steps[from + 3].step.shift is not none
  expect climb.tally.combo == from + 11 and faults(climb).is_empty()
  expect climb.rhythm.pace(:followed, 30_000).is_near(400.0 / F64(stride), 1e-6)
}

test "a player can go back up to the layer that they left" {
  climb = climb_by(every_nth(1, 0, 30) + every_nth(3, 33, 45) + every_nth(1, 46, 60))
  expect shifts(climb) == [:third, :up] and faults(climb).is_empty()
  expect climb.rhythm.pace(:followed, 30_000).is_near(400.0, 1e-6)
}

test "one tap that's added, moved or left out never shifts, and costs one foothold at most" {
  at = each(8, 41, 110)
  stray = F64(at) + F64(each(0..40)) / 20.0 - 0.99
  others = every_nth(1, 0, at + 8)
  without = others.filter(number => number != F64(at))
  for beats in [others + [stray], without + [stray], without] {
    climb = climb_by(beats.sorted_by(number => time_of_beat(number)))
    expect shifts(climb).is_empty() and climb.rhythm == Rhythm {}
    expect climb.tally.footing >= 5 and climb.tally.combo >= 6
  }
}

test "one stray among taps all over their windows never shifts, at any pace or after any shifts" (
  seed: u64,
) {
  var walker = Walker { dice: random.new(seed) }
  while walker.time_of(0.0) < 60_000 {
    walker.wander()
    for _ in 0..20 {
      var times = List<Int>(), climb = copy walker.climb()
      for ahead in 1..=6 {
        due = walker.time_of(F64(ahead))
        times.push(due + walker.miss(due))
      }

      from = walker.time_of(0.0)
      times.push(from + walker.dice.below(walker.time_of(2.0) - from))
      for time in times.sorted() { expect climb.tap(time) is not :shifted(_) }
    }
  }
}

test "a missed beat ends the combo once the next taps show that it wasn't a drop" {
  var climb = climb_by(every_nth(1, 0, 20) + [22.0])
  expect climb.tally.combo == 22
  _ = climb.tap(time_of_beat(23.0))
  expect climb.tally.combo == 1 and faults(climb) == [:broken_stride]
}

test "a stray tap in the middle of a drop starts its count again" {
  beats = every_nth(1, 0, 100) + [102.0, 104.0, 104.5, 106.0, 108.0, 110.0]
  expect shifts(climb_by(beats)).is_empty()
  expect shifts(climb_by(beats + [112.0])) == [:half]
}

test "a layer that's still too slow can't be dropped to" {
  climb = climb_by([0.0, 3.0, 6.0, 9.0])
  expect shifts(climb).is_empty() and climb.tally.footing == 3
}

test "taps in the count-in cost nothing" {
  climb = climb_by([-3.0, -2.3, -1.0, -0.5, 0.0])
  expect climb.tally.steps.size == 1 and faults(climb).is_empty()
}

test "a player who never taps falls after six silences, however the time is cut up" {
  var climb = Climb(:sprint)
  for time in 0..=1_000_000 by each(16, 5000, 1_000_000) { climb.advance(time) }
  expect climb.ending == Ending { time: time_of_beat(18.0), cause: :fell }
  expect climb.tally.stumbles.size == 6
}

test "nobody can stay on one layer for ever" {
  climb = climb_by(every_nth(1, 0, 400))
  expect climb.ending == Ending { time: 42_720, cause: :faded }
  expect climb.tally.steps.size == 224 and faults(climb).is_empty()
}

test "a sprint ends after ninety seconds" {
  beats =
    every_nth(1, 0, 90) + every_nth(3, 93, 300) + every_nth(9, 309, 900) + every_nth(27, 921, 2600)
  climb = climb_by(beats, mode: :sprint)
  expect climb.ending == Ending { time: 90_000, cause: :summit }
  expect shifts(climb) == [:third, :third, :third] and faults(climb).is_empty()
  expect climb_by(beats).ending is none
}

test "staying fast earns more than dropping early" {
  stayed = climb_by(every_nth(1, 0, 108))
  dropped = climb_by(every_nth(1, 0, 36) + every_nth(2, 38, 108))
  expect stayed.tally.score > 2 * dropped.tally.score
}

test "hammering away at any steady rate soon ends in a fall" {
  var climb = Climb(:sprint)
  for time in 0..30_000 by each(50, 83, 110, 140, 200, 270) { _ = climb.tap(time) }
  expect climb.ending?.cause == :fell
}

test "any taps at all, even out of order, leave a sound record" (gaps: List<u8>, from: u8) {
  var climb = climb_by(every_nth(1, 0, Int(from) / 2)), time = time_of_beat(F64(from / 2))
  for gap in gaps {
    time += 4 * Int(gap) - 60
    _ = climb.tap(time)
  }

  steps = climb.tally.steps.map(scored => scored.step)
  expect steps.all(step => step.late.abs() <= 130 and 40 <= step.pace <= 725)
  for i in 1..steps.size { expect steps[i].time - steps[i - 1].time >= 80 }
}

test "an unsteady hand's drops are all recognized, and nothing else is" (seed: u64) {
  var dice = random.new(seed), climb = Climb(:endless)
  beats = every_nth(1, 0, 71) + every_nth(2, 73, 181) + every_nth(6, 187, 601)
  for number in beats { _ = climb.tap(time_of_beat(number) + dice.below(121) - 60) }
  expect shifts(climb) == [:half, :third] and climb.tally.combo == beats.size
}

// Beats 36 and 37 fall at 14,980 and 15,278. The first tap is halfway to 36.
test "a stray tap, a good one and a very early one don't make a move up" {
  var climb = climb_by(every_nth(1, 0, 35))
  tap_at(edit climb, [14_829, 14_980, 15_178])
  tap_on(edit climb, every_nth(1, 38, 41))
  expect shifts(climb).is_empty() and figures(climb) == (992, 4, 5)
  expect climb.tally.stumbles == [Stumble { time: 15_572, fault: :broken_stride }]
}

test "four taps exactly on an open faster layer's beats make a move up, at any pace" (seed: u64) {
  var walker = Walker { dice: random.new(seed) }
  while walker.time_of(0.0) < 60_000 {
    walker.wander()
    times = List.filled_by(4, i => walker.time_of(1.0 + F64(i) / walker.split()))
    if walker.split() * walker.pace_at(times[3]) > 480.0 { continue }
    var climb = copy walker.climb()
    for time in times[..3] { expect climb.tap(time) == :stepped }
    expect climb.tap(times[3]) == :shifted(:up)
  }
}

// The faster layer has a beat at 15,426, and the window of beat 38, at 15,572, opens at 15,455.
test "a move up whose fourth tap is inside the next beat's window takes a fifth" {
  var climb = climb_by(every_nth(1, 0, 36))
  tap_at(edit climb, [15_129, 15_278, 15_466])
  expect shifts(climb).is_empty() and figures(climb) == (952, 40, 6)
  expect climb.tap(15_572) == :shifted(:up)
  expect figures(climb) == (1075, 41, 6) and faults(climb).is_empty()
}

test "a move up whose fourth tap is clear of that window takes no more" {
  var climb = climb_by(every_nth(1, 0, 36))
  tap_at(edit climb, [15_129, 15_278])
  expect climb.tap(15_426) == :shifted(:up)
  expect figures(climb) == (992, 40, 6) and faults(climb).is_empty()
}

// The opening layer's beats 136 and 137 fall at 33,813 and 33,938, and it's open until 33,945.
test "a fifth tap makes the move only while the faster layer is open" {
  var climb = climb_by(every_nth(1, 0, 61) + every_nth(2, 63, 133) + [134.0, 135.0])
  expect climb.tap(33_843) == :stepped and faults(climb).is_empty()
  var too_late = copy climb
  expect climb.tap(33_945) == :shifted(:up) and faults(climb).is_empty()
  expect too_late.tap(33_946) == :stepped and faults(too_late) == [:broken_stride]
}

test "a tap inside the next beat's window can carry on a move back up from every third beat" {
  var climb = climb_by(every_nth(1, 0, 60) + every_nth(3, 63, 123))
  for time in [32_249, 32_403] { _ = climb.tap(time) }
  expect climb.tap(32_517) == :shifted(:up)
  expect figures(climb) == (3954, 85, 6) and faults(climb).is_empty()
}

test "a wait is a silence from its fourth beat on, and a stray tap doesn't put that off" {
  var climb = climb_by(every_nth(1, 0, 10) + each([], [11.5]))
  climb.advance(time_of_beat(14.0) - 1)
  expect not faults(climb).has(:silence)
  climb.advance(time_of_beat(14.0))
  expect climb.tally.stumbles.last() == Stumble { time: time_of_beat(14.0), fault: :silence }
}

test "a tap on the last foothold is judged as usual, unless a silence has already taken it" {
  var climb = climb_by([0.0, 0.27, 2.0, 2.27, 4.0, 4.27, 6.0, 6.27, 8.0, 8.27, 10.0])
  var waited = copy climb
  expect climb.tap(time_of_beat(11.0) + 130) == :stepped and climb.ending is none
  expect waited.tap(time_of_beat(14.0) + 1) == :ignored
  expect waited.ending == Ending { time: time_of_beat(14.0), cause: :fell }
}

// A faultless climb that ends with a move up on the beat `last`. Each of its drops to a half is on
// the beats or the off-beats, whichever lead there.
fn climb_up_on(last: Int) -> Climb {
  var last_stride = 2
  while opening_pace_at(time_of_beat(F64(last))) > 235.0 * F64(last_stride) { last_stride *= 2 }
  from = last - 3 * last_stride / 2

  var climb = climb_by([0.0]), at = 0, stride = 1
  while at < from {
    is_tired = opening_pace_at(time_of_beat(F64(at))) > 150.0 * F64(stride)
    is_dropping = is_tired and stride < last_stride and (from - at) % (2 * stride) == 0
    if is_dropping { stride *= 2 }
    next = at + (if is_dropping { 3 } else { 1 }) * stride
    tap_on(edit climb, every_nth(stride, at + stride, next))
    at = next
  }

  tap_on(edit climb, every_nth(stride / 2, from + stride / 2, last))
  expect faults(climb).is_empty() and climb.tally.steps.last()?.step.shift == :up
  climb
}

// Eleven minutes in, there's a beat so near any half millisecond that recounting the pulse may
// round it the other way. It does for these three.
test "the beat that made a move up isn't scored again, even if it falls on half a millisecond" {
  time = each(662_250, 668_250, 671_000)
  var climb = climb_up_on(beat_near(F64(time) + 0.5))
  before = copy climb
  expect climb.tap(time + 5) == :ignored
  expect climb == before
}
