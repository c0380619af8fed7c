import random
import ./beats { every_nth, time_of_beat }
import ./climb { Mode }
import ./layers { beat }
import ./recording { Recording }
import ./walker { Walker }

// What the coach says just after the last of these taps.
fn said_after(beats: [F64]) -> Text {
  var climb = Climb(:endless), now = 0
  for number in beats {
    now = time_of_beat(number)
    _ = climb.tap(now)
  }

  advice(climb, now + 10).text
}

test "the count-in counts down to the first step" {
  expect advice(Climb(:sprint), time_of_beat(-3.0)).text == "Tap on the beat in 3…"
  expect advice(Climb(:sprint), -1).text == "Tap on the beat in 1…"
}

test "the advice grows more urgent with the pace" {
  expect said_after(every_nth(1, 0, 5)) == "Tap as each step reaches the line."
  expect said_after(every_nth(1, 0, 30)) == "Faster steps earn more. Stay as long as you dare."
  expect said_after(every_nth(1, 0, 70)) == "Tiring? Tap every 2nd or 3rd beat to drop."
  expect said_after(every_nth(1, 0, 160)) == "This layer is fading away. Drop now!"
}

test "a drop is talked through" {
  steady = every_nth(1, 0, 60)
  expect said_after(steady + [63.0]) == "Hold every 3rd beat for 2 more…"
  expect said_after(steady + [62.0, 64.0]) == "Hold every 2nd beat for 1 more…"
  expect said_after(steady + [62.0, 64.0, 66.0])
    == "Now on every 2nd beat. Your combo carries over."
  expect said_after(steady + [62.0, 64.0, 65.0]) == "You broke your stride."
  expect said_after(steady + [62.0, 64.0, 66.0, 69.0]) == "Off the beat."
}

test "a move up that needs a fifth tap asks for one more" {
  steady = every_nth(1, 0, 36)
  expect said_after(steady + [36.5, 37.0, 37.64]) == "Hold the faster layer for 1 more…"
  expect said_after(steady + [36.5, 37.0, 37.64, 38.0])
    == "Now on the faster layer. Your combo carries over."
}

test "of a stumble and a drop that come close together, the later one is reported" {
  steady = every_nth(1, 0, 80)
  expect said_after(steady + [80.5] + every_nth(2, 81, 87))
    == "Now on every 2nd beat. Your combo carries over."
  expect said_after(steady + [82.0, 84.0, 86.0, 89.0] + every_nth(2, 90, 98))
    == "Faster steps earn more. Stay as long as you dare."
}

// The player makes for any open layer at random, and now and then taps between two beats.
test "the advice tells of the latest stumble or shift for a while, and never of an earlier one" (
  seed: u64,
) {
  var dice = random.new(seed), climb = Climb(:sprint), tick = 0, stride = beat
  var news = Advice { text: "" }, stale_at = 0
  _ = climb.tap(0)
  while climb.ending is none {
    tick += stride
    now = climb.rhythm.pulse.time_of(if dice.below(25) == 0 { tick - stride / 2 } else { tick })
    stumbles = climb.tally.stumbles.size
    if climb.tap(now) is :shifted(shift) {
      words = "Now on {spacing(shift)}. Your combo carries over."
      news = Advice { text: words, tone: tone_of(shift) }
      stale_at = climb.tally.steps[climb.tally.steps.size - 1].step.time + 2200
      (tick, stride) = (climb.trail.taps[0], beat)
    } else if climb.tally.stumbles[stumbles..].last() is some(stumble) {
      news = Advice { text: complaint(stumble.fault), tone: :warning }
      stale_at = stumble.time + 1200
    }

    if climb.trail.attempt(climb.rhythm.ladder) is not none { continue }
    usual = by_pace(climb.rhythm.pace(:followed, now).round().to_int_clamped())
    expect advice(climb, now) == if now < stale_at { news } else { usual }

    wanted = Shift.all[dice.below(3)]
    if dice.below(6) == 0 and climb.rhythm.is_open(wanted, now) {
      stride = climb.rhythm.ladder.stride(wanted.layer)
    }
  }
}

// Makes for the faster layer with a shaky hand. After each tap, it tries what exact taps would do.
fn Walker.check_advice_on_moving_up(edit self) {
  var climb = copy @climb()
  for count in 1..=3 {
    now = @time_of(F64(count) / @split()) + @dice.below(101) - 50
    if climb.tap(now) != :stepped or not climb.trail.is_moving_up(climb.rhythm.ladder) { return }

    var exact = copy climb, needed = 1
    var outcome = exact.tap(@time_of(F64(count + 1) / @split()))
    while outcome == :stepped and exact.tally.stumbles == climb.tally.stumbles {
      needed += 1
      outcome = exact.tap(@time_of(F64(count + needed) / @split()))
    }

    asking = Advice { text: "Hold the faster layer for {needed} more…", tone: :up }
    warning = Advice { text: "Too fast to move up.", tone: :warning }
    expect advice(climb, now) == if outcome == :shifted(:up) { asking } else { warning }
  }
}

test "the page asks for the faster layer just when exact taps would make the move" (
  mode: Mode,
  seed: u64,
) {
  var walker = Walker { dice: random.new(seed), recording: Recording(mode) }
  while walker.time_of(1.0) < 89_800 {
    walker.step(1)
    walker.check_advice_on_moving_up()
    pace = walker.pace_at(walker.time_of(0.0))
    is_tired = pace > 400.0 or pace > 135.0 and walker.dice.below(40) == 0
    if is_tired and walker.time_of(9.0) < 89_800 { walker.drop(2 + walker.dice.below(2)) }
  }
}
