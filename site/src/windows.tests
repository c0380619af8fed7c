// Which taps are inside a beat's window, and that each of those is a step.
import random
import ./beats { every_nth, time_of_beat }
import ./climb { Ending }
import ./tally { Step }
import ./taps { climb_by, faults, figures, shifts, tap_on }
import ./walker { Walker }

// Beat 36 falls at 14,980, and its window of 120 ms overlaps the faster layer's on both sides.
test "a tap that's 110 ms late or early is a step like any other" {
  time = each(15_090, 14_870)
  var climb = climb_by(every_nth(1, 0, 35))
  expect climb.tap(time) == :stepped
  tap_on(edit climb, every_nth(1, 37, 40))
  expect figures(climb) == (1015, 41, 6) and faults(climb).is_empty()
  expect climb.tally.steps[36].step == Step { time: 14_980, late: time - 14_980, pace: 200 }
  expect climb.tally.lateness() == if time == 15_090 { 2 } else { -2 }
}

test "a beat that was scored early isn't scored again on time" {
  var climb = climb_by(every_nth(1, 0, 35))
  expect climb.tap(14_870) == :stepped and climb.tap(14_980) == :ignored
  tap_on(edit climb, every_nth(1, 37, 40))
  expect climb.tally.steps.size == 41 and climb.tally.score == 1015
}

test "a tap just outside the window is off the beat" {
  var climb = climb_by(every_nth(1, 0, 35))
  expect climb.tap(15_105) == :stumbled
  tap_on(edit climb, every_nth(1, 37, 40))
  expect figures(climb) == (873, 4, 5) and faults(climb) == [:off_beat]
}

// Beat 126 falls at 32,517.
test "the whole window counts after a drop to every third beat" {
  var climb = climb_by(every_nth(1, 0, 60) + every_nth(3, 63, 123))
  expect climb.tap(each(32_407, 32_627)) == :stepped
  tap_on(edit climb, [129.0, 132.0])
  expect figures(climb) == (3819, 85, 6) and faults(climb).is_empty()
  expect shifts(climb) == [:third]
}

test "a late tap counts toward a drop" {
  var climb = climb_by(every_nth(1, 0, 34))
  _ = climb.tap(15_090)
  tap_on(edit climb, [38.0])
  expect climb.tap(time_of_beat(40.0)) == :shifted(:half)
  expect figures(climb) == (854, 38, 6) and faults(climb).is_empty()
}

// At 90,000 this layer's beats are 112.5 ms apart, so its window is exactly 45 ms. These shifts
// leave the pace rounded up by a hair.
test "a tap that misses by exactly 40% is inside the window" {
  var on_edge = climb_by(every_nth(1, 0, 42) + every_nth(3, 45, 387) + every_nth(6, 393, 465))
  tap_on(
    edit on_edge,
    every_nth(12, 477, 729) + every_nth(36, 765, 1017) + every_nth(12, 1029, 2265),
  )
  var outside = copy on_edge
  expect shifts(on_edge) == [:third, :half, :half, :third, :up] and time_of_beat(2277.0) == 90_045
  expect on_edge.tap(90_000) == :stepped
  expect outside.tap(89_999) == :stumbled
}

// Five stray taps leave one foothold. Beat 13 is at 136 beats a minute, and shows that 11 was
// missed.
test "a tap in the window is a step even if the stride that it breaks ends the climb" {
  var climb = climb_by([0.0, 0.27, 2.0, 2.27, 4.0, 4.27, 6.0, 6.27, 8.0, 8.27, 10.0, 12.0])
  expect figures(climb) == (10 + 10 + 11 + 11 + 12 + 12 + 13, 2, 1)
  time = time_of_beat(13.0) + 40
  expect climb.tap(time) == :stepped
  expect figures(climb) == (79 + 13, 1, 0) and climb.ending == Ending { time, cause: :fell }
  expect climb.tap(time_of_beat(14.0)) == :ignored
}

type Lapse = broken_off | stray | silence

// Begins a move up and lets it lapse, after which the whole window counts again.
fn Walker.give_up(edit self, lapse: Lapse) {
  @begin_move_up()
  match lapse {
    :broken_off => {
      expect @tap(@time_of(2.0)) == :stepped
      @step(3)
    }
    :stray => {
      expect @tap(@time_of(1.0 + 1.0 / @split())) == :stumbled
      @step(2)
    }
    :silence => @step(5)
  }
}

test "any tap in the window is a step on its beat, and every shift can still be made" (seed: u64) {
  var walker = Walker { dice: random.new(seed) }
  while walker.time_of(0.0) < 120_000 {
    stumbles = walker.climb().tally.stumbles.size
    for _ in 0..=walker.dice.below(12) { walker.step(1) }

    split = 2 + walker.dice.below(2)
    pace = walker.pace_at(walker.time_of(0.0))
    var lapses = 0
    match walker.dice.below(6) {
      0 if walker.can_go_up() => walker.go_up()
      1 if walker.can_go_up() and walker.climb().tally.footing > 1 => {
        walker.give_up(Lapse.all[walker.dice.below(3)])
        lapses = 1
      }
      2 if pace >= 45.0 * F64(split) => walker.drop(split)
      else => if pace > 600.0 { walker.drop(split) }
    }

    expect walker.climb().tally.stumbles.size == stumbles + lapses
  }
}
