// Plays climbs at random, with taps all over their windows, at every pace and after all sorts of
// shifts. The player here keeps their own account of their layer and its windows, from the README.
import random
import ./beats { opening_pace_at, time_of_beat }
import ./climb { Climb, Mode, Outcome }
import ./coach { Advice }
import ./layers { Shift }

// `at` is the player's latest beat, and `stride` the distance to their next, both in the opening
// layer's beats. `splits` has a 2 or a 3 for each drop that they haven't gone back up from.
data Walker {
  dice: random.Rng,
  climb: Climb = Climb(:endless),
  at: F64 = -1.0,
  stride: F64 = 1.0,
  splits: List<Int> = [],
}

fn Walker.time_of(self, beats_ahead: F64) -> Int { time_of_beat(@at + beats_ahead * @stride) }

fn Walker.pace_at(self, time: Int) -> F64 { opening_pace_at(time) / @stride }

fn Walker.split(self) -> F64 { F64(@splits.last() else 2) }

fn Walker.can_go_up(self) -> Bool { @split() * @pace_at(@time_of(2.0) + 30) <= 480.0 }

// How far the window of the beat at `due` reaches, before it if `side` is -1 and after it if
// it's 1.
fn Walker.reach(self, due: Int, side: Int) -> Int {
  var miss = 130

  // Nothing is divided here, so that a miss of exactly 40% isn't rounded to one side or the other.
  while F64(miss) * opening_pace_at(due + side * miss) > 24_000.0 * @stride { miss -= 1 }
  miss
}

// How late a tap on the beat at `due` is. It's at an edge of the window half the time.
fn Walker.miss(edit self, due: Int) -> Int {
  side = 2 * @dice.below(2) - 1
  reach = @reach(due, side)
  side * (if @dice.below(2) == 0 { reach } else { @dice.below(reach) })
}

// Taps a beat of the player's layer.
fn Walker.step(edit self, beats_ahead: Int, outcome: Outcome = :stepped) {
  due = @time_of(F64(beats_ahead))
  late = @miss(due)
  side = if late < 0 { -1 } else { 1 }

  var just_outside = copy @climb
  _ = just_outside.tap(due + side * (@reach(due, side) + 1))
  expect just_outside.tally.steps.last()?.step.time != due

  expect @climb.tap(due + late) == outcome
  expect @climb.tally.steps.last().map(last => (last.step.time, last.step.late)) == (due, late)
  @at += F64(beats_ahead) * @stride
}

fn Walker.drop(edit self, split: Int) {
  for _ in 0..2 { @step(split) }
  @step(split, outcome: :shifted(if split == 2 { :half } else { :third }))
  @stride *= F64(split)
  @splits.push(split)
}

// Taps the faster layer's next beat. After a very late step that may be a second key, and then the
// beat is tapped again as soon as it counts.
fn Walker.begin_move_up(edit self) {
  last = @climb.tally.steps[@climb.tally.steps.size - 1].step
  var time = @time_of(1.0 / @split())
  if 0 <= time - (last.time + last.late) <= 30 {
    expect @climb.tap(time) == :ignored
    time = last.time + last.late + 31
  }

  expect @climb.tap(time) == :stepped
}

// Once the move is under way, the hand is allowed to shake. If that puts the fourth tap inside the
// window of the player's second beat, it takes a fifth.
fn Walker.go_up(edit self) {
  @begin_move_up()
  expect @climb.tap(@time_of(2.0 / @split()) + @dice.below(61) - 30) == :stepped
  var last = @time_of(3.0 / @split()) + @dice.below(61) - 30, beats = 3.0
  if last >= @time_of(2.0) - @reach(@time_of(2.0), -1) {
    expect @climb.tap(last) == :stepped
    (last, beats) = (@time_of(2.0) + @dice.below(61) - 30, 4.0)
  }

  expect @climb.tap(last) == :shifted(:up)
  @stride /= @split()
  @at += beats * @stride
  _ = @splits.pop()
}

type Lapse = broken_off | stray | silence

// Begins a move up and lets it lapse, after which the whole window counts again.
fn Walker.give_up(edit self, lapse: Lapse) {
  @begin_move_up()
  match lapse {
    :broken_off => {
      expect @climb.tap(@time_of(2.0)) == :stepped
      @step(3)
    }
    :stray => {
      expect @climb.tap(@time_of(1.0 + 1.0 / @split())) == :stumbled
      @step(2)
    }
    :silence => @step(5)
  }
}

test "any tap in the window is a step on its beat, and every shift can still be made" (seed: u64) {
  var walker = Walker { dice: random.new(seed) }
  while walker.time_of(0.0) < 120_000 {
    stumbles = walker.climb.tally.stumbles.size
    for _ in 0..=walker.dice.below(12) { walker.step(1) }

    split = 2 + walker.dice.below(2)
    pace = walker.pace_at(walker.time_of(0.0))
    var lapses = 0
    match walker.dice.below(6) {
      0 if walker.can_go_up() => walker.go_up()
      1 if walker.can_go_up() and walker.climb.tally.footing > 1 => {
        walker.give_up(Lapse.all[walker.dice.below(3)])
        lapses = 1
      }
      2 if pace >= 45.0 * F64(split) => walker.drop(split)
      else => if pace > 600.0 { walker.drop(split) }
    }

    expect walker.climb.tally.stumbles.size == stumbles + lapses
  }
}

// Pauses at any time from the latest tap until the window of the next closes, and then taps along
// with the run-up as far as that beat.
fn Walker.step_through_pause(edit self, beats_ahead: Int) {
  before = copy @climb.tally
  last = before.steps[before.steps.size - 1].step
  due = @time_of(F64(beats_ahead))
  paused_at = last.time + last.late + @dice.below(due + @reach(due, 1) - last.time - last.late + 1)
  @climb.pause(paused_at)
  for count in -2..=1 {
    played = @time_of(F64(count * beats_ahead))
    time = played + @miss(played)
    if time >= paused_at - 2000 { @climb.tap_after_pause(time, paused_at) }
  }

  expect @climb.tally.stumbles.is_empty() and @climb.tally.combo == before.combo + 1
  expect @climb.tally.steps.last()?.step.time == due
  @at += F64(beats_ahead) * @stride
}

test "a player who taps along loses nothing by a pause, at any moment of any beat or drop" (
  seed: u64,
) {
  var walker = Walker { dice: random.new(seed) }
  for _ in 0..8 { walker.step(1) }
  while walker.time_of(0.0) < 60_000 {
    for _ in 0..=walker.dice.below(12) { walker.step_through_pause(1) }

    split = 2 + walker.dice.below(2)
    if walker.pace_at(walker.time_of(0.0)) < F64(135 + walker.dice.below(450)) { continue }
    for _ in 0..walker.dice.below(3) { walker.step(split) }
    walker.step_through_pause(split)
    walker.drop(split)
  }
}

// Shifts now and then, and whenever the layer is about to fade.
fn Walker.wander(edit self) {
  for _ in 0..=@dice.below(12) { @step(1) }

  if @pace_at(@time_of(0.0)) > F64(135 + @dice.below(450)) {
    @drop(2 + @dice.below(2))
  } else if @can_go_up() and @dice.below(4) == 0 {
    @go_up()
  }
}

// Before the pause, the player may stray, miss beats, or begin any shift. After it they keep to
// their own layer's beats or to a slower drum's, anywhere in their windows.
test "whatever came before a pause, only the taps after it make a shift or break a stride" (
  seed: u64,
) {
  var walker = Walker { dice: random.new(seed) }
  while walker.time_of(0.0) < 60_000 {
    walker.wander()
    for _ in 0..10 {
      var climb = copy walker.climb, ahead = 0.0
      for _ in 0..walker.dice.below(3) {
        ahead += [0.27, 1.0 / walker.split(), 1.0, 2.0, 3.0][walker.dice.below(5)]
        _ = climb.tap(walker.time_of(ahead))
      }

      from = walker.time_of(ahead)
      paused_at = from + walker.dice.below(walker.time_of(ahead + 5.0) - from)
      climb.pause(paused_at)
      before = copy climb.tally
      stride = if walker.pace_at(from) < 135.0 { 1 } else { 1 + walker.dice.below(3) }
      var count = walker.dice.below(stride)
      while walker.time_of(F64(count - stride)) > paused_at - 2000 { count -= stride }
      while climb.tally.steps.size < before.steps.size + 4 and climb.ending is none {
        due = walker.time_of(F64(count))
        climb.tap_after_pause(due + walker.miss(due), paused_at)
        count += stride
      }

      // A pause doesn't put off a silence, which may come before the first of those steps.
      steps = climb.tally.steps[before.steps.size..].map(scored => scored.step)
      shift = [none, some(Shift.half), some(Shift.third)][stride - 1]
      expect steps.map(step => step.shift) == [none, none, none, shift]
      for stumble in climb.tally.stumbles[before.stumbles.size..] {
        expect stumble.fault == :silence
        expect paused_at < stumble.time <= steps[0].time + steps[0].late
      }
    }
  }
}

test "one stray among taps all over their windows never shifts, at any pace or after any shifts" (
  seed: u64,
) {
  var walker = Walker { dice: random.new(seed) }
  while walker.time_of(0.0) < 60_000 {
    walker.wander()
    for _ in 0..20 {
      var times = List<Int>(), climb = copy walker.climb
      for ahead in 1..=6 {
        due = walker.time_of(F64(ahead))
        times.push(due + walker.miss(due))
      }

      from = walker.time_of(0.0)
      times.push(from + walker.dice.below(walker.time_of(2.0) - from))
      for time in times.sorted() { expect climb.tap(time) is not :shifted(_) }
    }
  }
}

test "four taps exactly on an open faster layer's beats make a move up, at any pace" (seed: u64) {
  var walker = Walker { dice: random.new(seed) }
  while walker.time_of(0.0) < 60_000 {
    walker.wander()
    times = List.filled_by(4, i => walker.time_of(1.0 + F64(i) / walker.split()))
    if walker.split() * walker.pace_at(times[3]) > 480.0 { continue }
    var climb = copy walker.climb
    for time in times[..3] { expect climb.tap(time) == :stepped }
    expect climb.tap(times[3]) == :shifted(:up)
  }
}

// Makes for the faster layer with a shaky hand. After each tap, it tries what exact taps would do.
fn Walker.check_advice_on_moving_up(edit self) {
  var climb = copy @climb
  for count in 1..=3 {
    now = @time_of(F64(count) / @split()) + @dice.below(101) - 50
    if climb.tap(now) != :stepped or not climb.trail.is_moving_up(climb.rhythm.ladder) { return }

    var exact = copy climb, needed = 1
    var outcome = exact.tap(@time_of(F64(count + 1) / @split()))
    while outcome == :stepped and exact.tally.stumbles == climb.tally.stumbles {
      needed += 1
      outcome = exact.tap(@time_of(F64(count + needed) / @split()))
    }

    asking = Advice { text: "Hold the faster layer for {needed} more…", tone: :up }
    warning = Advice { text: "Too fast to move up.", tone: :warning }
    expect coach.advice(climb, now) == if outcome == :shifted(:up) { asking } else { warning }
  }
}

test "the page asks for the faster layer just when exact taps would make the move" (
  mode: Mode,
  seed: u64,
) {
  var walker = Walker { dice: random.new(seed), climb: Climb(mode) }
  while walker.time_of(1.0) < 89_800 {
    walker.step(1)
    walker.check_advice_on_moving_up()
    pace = walker.pace_at(walker.time_of(0.0))
    is_tired = pace > 400.0 or pace > 135.0 and walker.dice.below(40) == 0
    if is_tired and walker.time_of(9.0) < 89_800 { walker.drop(2 + walker.dice.below(2)) }
  }
}

// This plays a walk again. A press that's inside the next beat's window may be a step, so it's left
// out.
test "a second key with every tap changes nothing, at any pace or in any shift" (seed: u64) {
  var walker = Walker { dice: random.new(seed) }, doubled = Climb(:endless)
  while walker.time_of(0.0) < 60_000 { walker.wander() }

  for scored in walker.climb.tally.steps {
    time = scored.step.time + scored.step.late
    _ = doubled.tap(time)
    second = time + walker.dice.below(31)
    is_in_next_window = doubled.rhythm.own_beat(second) is some(own) and own.time > scored.step.time
    if not is_in_next_window { expect doubled.tap(second) == :ignored }
  }

  expect doubled == walker.climb
}
