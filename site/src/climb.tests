import random
import ./beats { beat_near, every_nth, opening_pace_at, time_of_beat }

fn climb_by(beats: [F64], mode: Mode = :endless) -> Climb {
  var climb = Climb(mode)
  climb.tap_on(beats)
  climb
}

fn Climb.tap_on(edit self, beats: [F64]) {
  for number in beats { _ = @tap(time_of_beat(number)) }
}

fn Climb.tap_at(edit self, times: [Int]) {
  for time in times { _ = @tap(time) }
}

// The score, the combo and the footing.
fn Climb.figures(self) -> (Int, Int, Int) { (@tally.score, @tally.combo, @tally.footing) }

fn Climb.shifts(self) -> List<Shift> { @tally.steps.filter_map(scored => scored.step.shift) }

fn Climb.faults(self) -> List<tally.Fault> { @tally.stumbles.map(stumble => stumble.fault) }

test "a tap where every layer strikes scores once, and a second one there scores nothing" {
  var climb = climb_by(every_nth(1, 0, 5))
  expect climb.tally.score == 10 + 10 + 10 + 10 + 11 + 11
  expect climb.tap(time_of_beat(6.0) - 20) == :stepped
  expect climb.tap(time_of_beat(6.0) + 20) == :ignored
  expect climb.tally.score == 62 + 11 and climb.tally.combo == 7
}

test "a drop is recognized from any beat, and carries the combo" {
  stride = each(2, 3)
  from = each(60..66)
  climb = climb_by(every_nth(1, 0, from) + every_nth(stride, from + stride, from + 10 * stride))
  expect climb.shifts() == [if stride == 2 { Shift.half } else { Shift.third }]
  expect climb.tally.steps[from + 3].step.shift is not none
  expect climb.tally.combo == from + 11 and climb.faults().is_empty()
  expect climb.rhythm.pace(:followed, 30_000).is_near(400.0 / F64(stride), 1e-6)
}

test "a player can go back up to the layer that they left" {
  climb = climb_by(every_nth(1, 0, 30) + every_nth(3, 33, 45) + every_nth(1, 46, 60))
  expect climb.shifts() == [:third, :up] and climb.faults().is_empty()
  expect climb.rhythm.pace(:followed, 30_000).is_near(400.0, 1e-6)
}

test "one tap that's added, moved or left out never shifts, and costs one foothold at most" {
  at = each(8, 41, 110)
  stray = F64(at) + F64(each(0..40)) / 20.0 - 0.99
  others = every_nth(1, 0, at + 8)
  without = others.filter(number => number != F64(at))
  for beats in [others + [stray], without + [stray], without] {
    climb = climb_by(beats.sorted_by(number => time_of_beat(number)))
    expect climb.shifts().is_empty() and climb.rhythm == Rhythm {}
    expect climb.tally.footing >= 5 and climb.tally.combo >= 6
  }
}

test "a missed beat ends the combo once the next taps show that it wasn't a drop" {
  var climb = climb_by(every_nth(1, 0, 20) + [22.0])
  expect climb.tally.combo == 22
  _ = climb.tap(time_of_beat(23.0))
  expect climb.tally.combo == 1 and climb.faults() == [:broken_stride]
}

test "a stray tap in the middle of a drop starts its count again" {
  beats = every_nth(1, 0, 100) + [102.0, 104.0, 104.5, 106.0, 108.0, 110.0]
  expect climb_by(beats).shifts().is_empty()
  expect climb_by(beats + [112.0]).shifts() == [:half]
}

test "a layer that's still too slow can't be dropped to" {
  climb = climb_by([0.0, 3.0, 6.0, 9.0])
  expect climb.shifts().is_empty() and climb.tally.footing == 3
}

test "taps in the count-in cost nothing" {
  climb = climb_by([-3.0, -2.3, -1.0, -0.5, 0.0])
  expect climb.tally.steps.size == 1 and climb.faults().is_empty()
}

test "a player who never taps falls after six silences, however the time is cut up" {
  var climb = Climb(:sprint)
  for time in 0..=1_000_000 by each(16, 5000, 1_000_000) { climb.advance(time) }
  expect climb.ending == Ending { time: time_of_beat(18.0), cause: :fell }
  expect climb.tally.stumbles.size == 6
}

test "nobody can stay on one layer for ever" {
  climb = climb_by(every_nth(1, 0, 400))
  expect climb.ending == Ending { time: 42_720, cause: :faded }
  expect climb.tally.steps.size == 224 and climb.faults().is_empty()
}

test "a sprint ends after ninety seconds" {
  beats =
    every_nth(1, 0, 90) + every_nth(3, 93, 300) + every_nth(9, 309, 900) + every_nth(27, 921, 2600)
  climb = climb_by(beats, mode: :sprint)
  expect climb.ending == Ending { time: 90_000, cause: :summit }
  expect climb.shifts() == [:third, :third, :third] and climb.faults().is_empty()
  expect climb_by(beats).ending is none
}

test "staying fast earns more than dropping early" {
  stayed = climb_by(every_nth(1, 0, 108))
  dropped = climb_by(every_nth(1, 0, 36) + every_nth(2, 38, 108))
  expect stayed.tally.score > 2 * dropped.tally.score
}

test "hammering away at any steady rate soon ends in a fall" {
  var climb = Climb(:sprint)
  for time in 0..30_000 by each(50, 83, 110, 140, 200, 270) { _ = climb.tap(time) }
  expect climb.ending?.cause == :fell
}

test "any taps at all, even out of order, leave a sound record" (gaps: List<u8>, from: u8) {
  var climb = climb_by(every_nth(1, 0, Int(from) / 2)), time = time_of_beat(F64(from / 2))
  for gap in gaps {
    time += 4 * Int(gap) - 60
    _ = climb.tap(time)
  }

  steps = climb.tally.steps.map(scored => scored.step)
  expect steps.all(step => step.late.abs() <= 130 and 40 <= step.pace <= 725)
  for i in 1..steps.size { expect steps[i].time - steps[i - 1].time >= 80 }
}

test "an unsteady hand's drops are all recognized, and nothing else is" (seed: u64) {
  var dice = random.new(seed), climb = Climb(:endless)
  beats = every_nth(1, 0, 71) + every_nth(2, 73, 181) + every_nth(6, 187, 601)
  for number in beats { _ = climb.tap(time_of_beat(number) + dice.below(121) - 60) }
  expect climb.shifts() == [:half, :third] and climb.tally.combo == beats.size
}

// Beat 36 falls at 14,980, and its window of 120 ms overlaps the faster layer's on both sides.
test "a tap that's 110 ms late or early is a step like any other" {
  time = each(15_090, 14_870)
  var climb = climb_by(every_nth(1, 0, 35))
  expect climb.tap(time) == :stepped
  climb.tap_on(every_nth(1, 37, 40))
  expect climb.figures() == (1015, 41, 6) and climb.faults().is_empty()
  expect climb.tally.steps[36].step == Step { time: 14_980, late: time - 14_980, pace: 200 }
  expect climb.tally.lateness() == if time == 15_090 { 2 } else { -2 }
}

test "a beat that was scored early isn't scored again on time" {
  var climb = climb_by(every_nth(1, 0, 35))
  expect climb.tap(14_870) == :stepped and climb.tap(14_980) == :ignored
  climb.tap_on(every_nth(1, 37, 40))
  expect climb.tally.steps.size == 41 and climb.tally.score == 1015
}

test "a second key, pressed late, isn't a step on the faster layer" {
  var climb = climb_by(every_nth(1, 0, 35))
  expect climb.tap(15_090) == :stepped and climb.tap(15_095) == :ignored
  climb.tap_on(every_nth(1, 37, 40))
  expect climb.tally.steps.size == 41 and climb.figures() == (1015, 41, 6)
  expect climb.faults().is_empty()
}

// Beat 6 falls at 3,330, and its window closes at 3,460.
test "a press is ignored for 30 ms after a step's tap, and an ignored one doesn't extend that" {
  last = each(3480, 3481)
  var climb = climb_by(every_nth(1, 0, 5))
  climb.tap_at([3450] + each([], [3470]) + [last])
  climb.tap_on([7.0, 8.0])
  expect climb.figures() == if last == 3480 { (96, 9, 6) } else { (96, 2, 5) }
  expect climb.faults() == if last == 3480 { [] } else { [:off_beat] }
}

test "two taps that are close together are both steps if each is in its own beat's window" {
  var climb = climb_by(every_nth(1, 0, 189))
  expect climb.tap(39_755) == :stepped and climb.tap(39_780) == :stepped
  expect climb.tally.steps.size == 192 and climb.tally.score == 31_044
}

// All three taps are inside the window of beat 38, and the first is taken for beat 37.5.
test "during a move up, a second key is ignored even inside the next beat's window" {
  var climb = climb_by(every_nth(1, 0, 36) + [36.5, 37.0])
  expect climb.tap(15_470) == :stepped and climb.tap(15_500) == :ignored
  expect climb.tap(15_501) == :shifted(:up) and climb.faults().is_empty()
}

test "a tap just outside the window is off the beat" {
  var climb = climb_by(every_nth(1, 0, 35))
  expect climb.tap(15_105) == :stumbled
  climb.tap_on(every_nth(1, 37, 40))
  expect climb.figures() == (873, 4, 5) and climb.faults() == [:off_beat]
}

// Beat 126 falls at 32,517.
test "the whole window counts after a drop to every third beat" {
  var climb = climb_by(every_nth(1, 0, 60) + every_nth(3, 63, 123))
  expect climb.tap(each(32_407, 32_627)) == :stepped
  climb.tap_on([129.0, 132.0])
  expect climb.figures() == (3819, 85, 6) and climb.faults().is_empty()
  expect climb.shifts() == [:third]
}

test "a late tap counts toward a drop" {
  var climb = climb_by(every_nth(1, 0, 34))
  _ = climb.tap(15_090)
  climb.tap_on([38.0])
  expect climb.tap(time_of_beat(40.0)) == :shifted(:half)
  expect climb.figures() == (854, 38, 6) and climb.faults().is_empty()
}

// Beats 36 and 37 fall at 14,980 and 15,278. The first tap is halfway to 36.
test "a stray tap, a good one and a very early one don't make a move up" {
  var climb = climb_by(every_nth(1, 0, 35))
  climb.tap_at([14_829, 14_980, 15_178])
  climb.tap_on(every_nth(1, 38, 41))
  expect climb.shifts().is_empty() and climb.figures() == (992, 4, 5)
  expect climb.tally.stumbles == [Stumble { time: 15_572, fault: :broken_stride }]
}

// The faster layer has a beat at 15,426, and the window of beat 38, at 15,572, opens at 15,455.
test "a move up whose fourth tap is inside the next beat's window takes a fifth" {
  var climb = climb_by(every_nth(1, 0, 36))
  climb.tap_at([15_129, 15_278, 15_466])
  expect climb.shifts().is_empty() and climb.figures() == (952, 40, 6)
  expect climb.tap(15_572) == :shifted(:up)
  expect climb.figures() == (1075, 41, 6) and climb.faults().is_empty()
}

test "a move up whose fourth tap is clear of that window takes no more" {
  var climb = climb_by(every_nth(1, 0, 36))
  climb.tap_at([15_129, 15_278])
  expect climb.tap(15_426) == :shifted(:up)
  expect climb.figures() == (992, 40, 6) and climb.faults().is_empty()
}

// The opening layer's beats 136 and 137 fall at 33,813 and 33,938, and it's open until 33,945.
test "a fifth tap makes the move only while the faster layer is open" {
  var climb = climb_by(every_nth(1, 0, 61) + every_nth(2, 63, 133) + [134.0, 135.0])
  expect climb.tap(33_843) == :stepped and climb.faults().is_empty()
  var too_late = copy climb
  expect climb.tap(33_945) == :shifted(:up) and climb.faults().is_empty()
  expect too_late.tap(33_946) == :stepped and too_late.faults() == [:broken_stride]
}

test "a tap inside the next beat's window can carry on a move back up from every third beat" {
  var climb = climb_by(every_nth(1, 0, 60) + every_nth(3, 63, 123))
  for time in [32_249, 32_403] { _ = climb.tap(time) }
  expect climb.tap(32_517) == :shifted(:up)
  expect climb.figures() == (3954, 85, 6) and climb.faults().is_empty()
}

// At 90,000 this layer's beats are 112.5 ms apart, so its window is exactly 45 ms. These shifts
// leave the pace rounded up by a hair.
test "a tap that misses by exactly 40% is inside the window" {
  var on_edge = climb_by(every_nth(1, 0, 42) + every_nth(3, 45, 387) + every_nth(6, 393, 465))
  on_edge.tap_on(every_nth(12, 477, 729) + every_nth(36, 765, 1017) + every_nth(12, 1029, 2265))
  var outside = copy on_edge
  expect on_edge.shifts() == [:third, :half, :half, :third, :up] and time_of_beat(2277.0) == 90_045
  expect on_edge.tap(90_000) == :stepped
  expect outside.tap(89_999) == :stumbled
}

// Five stray taps leave one foothold. Beat 13 is at 136 beats a minute, and shows that 11 was
// missed.
test "a tap in the window is a step even if the stride that it breaks ends the climb" {
  var climb = climb_by([0.0, 0.27, 2.0, 2.27, 4.0, 4.27, 6.0, 6.27, 8.0, 8.27, 10.0, 12.0])
  expect climb.figures() == (10 + 10 + 11 + 11 + 12 + 12 + 13, 2, 1)
  time = time_of_beat(13.0) + 40
  expect climb.tap(time) == :stepped
  expect climb.figures() == (79 + 13, 1, 0) and climb.ending == Ending { time, cause: :fell }
  expect climb.tap(time_of_beat(14.0)) == :ignored
}

test "a wait is a silence from its fourth beat on, and a stray tap doesn't put that off" {
  var climb = climb_by(every_nth(1, 0, 10) + each([], [11.5]))
  climb.advance(time_of_beat(14.0) - 1)
  expect not climb.faults().has(:silence)
  climb.advance(time_of_beat(14.0))
  expect climb.tally.stumbles.last() == Stumble { time: time_of_beat(14.0), fault: :silence }
}

test "a tap on the last foothold is judged as usual, unless a silence has already taken it" {
  var climb = climb_by([0.0, 0.27, 2.0, 2.27, 4.0, 4.27, 6.0, 6.27, 8.0, 8.27, 10.0])
  var waited = copy climb
  expect climb.tap(time_of_beat(11.0) + 130) == :stepped and climb.ending is none
  expect waited.tap(time_of_beat(14.0) + 1) == :ignored
  expect waited.ending == Ending { time: time_of_beat(14.0), cause: :fell }
}

test "a tap at the end of a run-up can neither begin a move up nor carry one on" {
  var climb = climb_by(every_nth(1, 0, 4))
  climb.tap_after_pause(time_of_beat(4.5), time_of_beat(4.5) + 10)
  expect climb == climb_by(every_nth(1, 0, 4))
  climb.tap_on([4.5])
  for number in [5.0, 5.5] {
    climb.pause(time_of_beat(number) + 10)
    climb.tap_after_pause(time_of_beat(number), time_of_beat(number) + 10)
  }

  expect climb.shifts().is_empty() and climb.tally.combo == 7
}

// The faster layer has beats at 14,829 and 15,129, and beat 36 falls between them.
test "a pause calls off a move up, whose steps keep their points" {
  var climb = climb_by(every_nth(1, 0, 35) + [35.5, 36.0])
  climb.pause(15_000)
  climb.tap_after_pause(each(15_090, 15_129), 15_000)
  climb.tap_on(every_nth(1, 37, 40))
  expect climb.figures() == (1073, 42, 6) and climb.shifts().is_empty()
}

test "the step after a move up was called off breaks no stride, and can begin any shift" {
  (beats, shift) = each(
    ([37.0, 37.5, 38.0, 38.5], Shift.up),
    ([38.0, 40.0, 42.0, 44.0], Shift.half),
    ([39.0, 42.0, 45.0, 48.0], Shift.third),
  )
  var climb = climb_by(every_nth(1, 0, 35) + each([35.5], [35.5, 36.0]))
  climb.pause(15_000)
  climb.tap_on([36.5] + beats[..3])
  expect climb.shifts().is_empty()
  expect climb.tap(time_of_beat(beats[3])) == :shifted(shift) and climb.faults().is_empty()
}

// Beats 4.27 and 6.27 are on no layer's beat, and 5.5 and 6.5 are on the faster layer's.
test "any pause ignores the faster layer until a step, and forgives no stumble or stray tap" {
  var climb = climb_by(every_nth(1, 0, 4) + [4.27, 5.0])
  climb.pause(time_of_beat(5.2))
  expect climb.figures() == (62, 1, 5)
  expect climb.tap(time_of_beat(5.5)) == :ignored and climb.tap(time_of_beat(6.27)) == :stumbled
  expect climb.tap(time_of_beat(6.5)) == :ignored and climb.tap(time_of_beat(8.0)) == :stepped
  expect climb.tap(time_of_beat(8.5)) == :stepped and climb.faults() == [:off_beat, :off_beat]
}

// Beat 5.27 is on no layer's beat.
test "a move up stays called off through a stray tap, a silence and another pause" {
  var climb = climb_by(every_nth(1, 0, 4) + [4.5])
  climb.pause(time_of_beat(4.7))
  climb.tap_on([5.27, 5.5])
  climb.pause(time_of_beat(6.0))
  climb.tap_on([6.5, 9.5, 10.0])
  expect climb.faults() == [:off_beat, :silence] and climb.tally.steps.size == 7
  expect climb.tap(time_of_beat(11.5)) == :stumbled
}

// A faultless climb that ends with a move up on the beat `last`. Each of its drops to a half is on
// the beats or the off-beats, whichever lead there.
fn climb_up_on(last: Int) -> Climb {
  var last_stride = 2
  while opening_pace_at(time_of_beat(F64(last))) > 235.0 * F64(last_stride) { last_stride *= 2 }
  from = last - 3 * last_stride / 2

  var climb = climb_by([0.0]), at = 0, stride = 1
  while at < from {
    is_tired = opening_pace_at(time_of_beat(F64(at))) > 150.0 * F64(stride)
    is_dropping = is_tired and stride < last_stride and (from - at) % (2 * stride) == 0
    if is_dropping { stride *= 2 }
    next = at + (if is_dropping { 3 } else { 1 }) * stride
    climb.tap_on(every_nth(stride, at + stride, next))
    at = next
  }

  climb.tap_on(every_nth(stride / 2, from + stride / 2, last))
  expect climb.faults().is_empty() and climb.tally.steps.last()?.step.shift == :up
  climb
}

// Eleven minutes in, there's a beat so near any half millisecond that recounting the pulse may
// round it the other way. It does for these three.
test "the beat that made a move up isn't scored again, even if it falls on half a millisecond" {
  time = each(662_250, 668_250, 671_000)
  var climb = climb_up_on(beat_near(F64(time) + 0.5))
  before = copy climb
  expect climb.tap(time + 5) == :ignored
  expect climb == before
}
