// Helps a test to play climbs at random, with taps all over their windows, at every pace and after
// all sorts of shifts. It keeps its own account of its layer and its windows, from the README.
import random
import ./beats { opening_pace_at, time_of_beat }
import ./climb { Climb, Outcome }
import ./recording { Recording }

// `at` is the player's latest beat, and `stride` the distance to their next, both in the opening
// layer's beats. `splits` has a 2 or a 3 for each drop that they haven't gone back up from.
pub data Walker {
  dice: random.Rng,
  recording: Recording = Recording(:endless),
  at: F64 = -1.0,
  stride: F64 = 1.0,
  splits: List<Int> = [],
}

pub fn Walker.climb(self) -> read Climb { @recording.climb }

// A recording doesn't say what a tap did, so a copy of its climb is asked.
pub fn Walker.tap(edit self, time: Int) -> Outcome {
  var tried = copy @climb()
  @recording.tap(time)
  tried.tap(time)
}

pub fn Walker.time_of(self, beats_ahead: F64) -> Int { time_of_beat(@at + beats_ahead * @stride) }

pub fn Walker.pace_at(self, time: Int) -> F64 { opening_pace_at(time) / @stride }

pub fn Walker.split(self) -> F64 { F64(@splits.last() else 2) }

pub fn Walker.can_go_up(self) -> Bool { @split() * @pace_at(@time_of(2.0) + 30) <= 480.0 }

// How far the window of the beat at `due` reaches, before it if `side` is -1 and after it if
// it's 1.
pub fn Walker.reach(self, due: Int, side: Int) -> Int {
  var miss = 130

  // Nothing is divided here, so that a miss of exactly 40% isn't rounded to one side or the other.
  while F64(miss) * opening_pace_at(due + side * miss) > 24_000.0 * @stride { miss -= 1 }
  miss
}

// How late a tap on the beat at `due` is. It's at an edge of the window half the time.
pub fn Walker.miss(edit self, due: Int) -> Int {
  side = 2 * @dice.below(2) - 1
  reach = @reach(due, side)
  side * (if @dice.below(2) == 0 { reach } else { @dice.below(reach) })
}

// Taps a beat of the player's layer.
pub fn Walker.step(edit self, beats_ahead: Int, outcome: Outcome = :stepped) {
  due = @time_of(F64(beats_ahead))
  late = @miss(due)
  side = if late < 0 { -1 } else { 1 }

  var just_outside = copy @climb()
  _ = just_outside.tap(due + side * (@reach(due, side) + 1))
  expect just_outside.tally.steps.last()?.step.time != due

  expect @tap(due + late) == outcome
  expect @climb().tally.steps.last().map(last => (last.step.time, last.step.late)) == (due, late)
  @at += F64(beats_ahead) * @stride
}

pub fn Walker.drop(edit self, split: Int) {
  for _ in 0..2 { @step(split) }
  @step(split, outcome: :shifted(if split == 2 { :half } else { :third }))
  @stride *= F64(split)
  @splits.push(split)
}

// Taps the faster layer's next beat. After a very late step that may be a second key, and then the
// beat is tapped again as soon as it counts.
pub fn Walker.begin_move_up(edit self) {
  last = @climb().tally.steps[@climb().tally.steps.size - 1].step
  var time = @time_of(1.0 / @split())
  if 0 <= time - (last.time + last.late) <= 30 {
    expect @tap(time) == :ignored
    time = last.time + last.late + 31
  }

  expect @tap(time) == :stepped
}

// Once the move is under way, the hand is allowed to shake. If that puts the fourth tap inside the
// window of the player's second beat, it takes a fifth.
pub fn Walker.go_up(edit self) {
  @begin_move_up()
  expect @tap(@time_of(2.0 / @split()) + @dice.below(61) - 30) == :stepped
  var last = @time_of(3.0 / @split()) + @dice.below(61) - 30, beats = 3.0
  if last >= @time_of(2.0) - @reach(@time_of(2.0), -1) {
    expect @tap(last) == :stepped
    (last, beats) = (@time_of(2.0) + @dice.below(61) - 30, 4.0)
  }

  expect @tap(last) == :shifted(:up)
  @stride /= @split()
  @at += beats * @stride
  _ = @splits.pop()
}

// Shifts now and then, and whenever the layer is about to fade.
pub fn Walker.wander(edit self) {
  for _ in 0..=@dice.below(12) { @step(1) }

  if @pace_at(@time_of(0.0)) > F64(135 + @dice.below(450)) {
    @drop(2 + @dice.below(2))
  } else if @can_go_up() and @dice.below(4) == 0 {
    @go_up()
  }
}
