// A plain model of README.md's rules, which judges the same random taps as a real climb. It covers
// what the proofs take as given: when beats fall, their windows and paces, and when a layer fades.
import random
import ./beats { time_of_beat }
import ./climb { Cause, Climb, Ending, Mode, Outcome }
import ./layers { Shift }
import ./tally { Fault, Scored, Step, Stumble }

// A place is counted in eighths of the opening layer's beat, and is never counted afresh.
fn time_of(place: Int) -> Int { time_of_beat(F64(place) / 8.0) }

fn pace_of(stride: Int, time: Int) -> F64 { 800.0 * (F64(time) / 15_000.0).exp2() / F64(stride) }

// The player's layer has a beat at `anchor`, and they're `stride` apart. `run` has the places of
// the steps that may yet make a shift.
data Model {
  mode: Mode,
  anchor: Int = 0,
  stride: Int = 8,
  splits: List<Int> = [],
  run: List<Int> = [],
  last_step: Int = -8,
  last_step_tapped: Int = -10_000,
  quiet_since: Int = -8,
  steps: List<Scored> = [],
  stumbles: List<Stumble> = [],
  combo: Int = 0,
  footing: Int = 6,
  last_loss: Int = -10_000,
  ending: Ending? = none,
  is_starting_afresh: Bool = false,
}

fn Model.stride_of(self, shift: Shift) -> Int {
  match shift {
    :up => @stride / (@splits.last() else 2)
    :half => 2 * @stride
    :third => 3 * @stride
  }
}

fn Model.is_open(self, shift: Shift, time: Int) -> Bool {
  45.0 <= pace_of(@stride_of(shift), time) <= 480.0
}

// The beat whose window the tap is in, and the share of the window that it misses by.
fn Model.hit(self, stride: Int, time: Int) -> (Int, F64)? {
  var place = @anchor - stride
  while time_of(place + stride) <= time { place += stride }
  for near in [place, place + stride] {
    miss = F64((time - time_of(near)).abs())
    share = max(miss / 130.0, miss * pace_of(stride, time) / 24_000.0)
    if share <= 1.000_000_001 { return (near, share) }
  }

  none
}

// The rules don't say which beat gets a tap that misses two by the same share.
fn Model.is_toss_up(self, time: Int) -> Bool {
  (some(own), some(faster)) = (@hit(@stride, time), @hit(@stride_of(:up), time)) else return false
  own.0 != faster.0 and own.1.is_near(faster.1, 1e-9)
}

fn Model.is_moving_up(self) -> Bool { @run.size > 1 and @run[1] - @run[0] < @stride }

fn Model.is_second_key(self, time: Int) -> Bool {
  is_own = @hit(@stride, time) is some((place, _)) and place > @last_step
  0 <= time - @last_step_tapped <= 30 and (@is_moving_up() or not is_own)
}

fn Model.beat_for(self, time: Int) -> Int? {
  own = @hit(@stride, time)
  faster = if @is_open(:up, time) { @hit(@stride_of(:up), time) } else { none }
  (place, share) = own else return faster.map(found => found.0)
  if place > @last_step and not @is_moving_up() { return place }
  if faster is some((other, other_share)) and other_share < share { other } else { place }
}

fn Model.stumble(edit self, time: Int, fault: Fault) {
  @stumbles.push(Stumble { time, fault })
  @combo = 0
  @run = []
  if time - @last_loss < 700 { return }
  @last_loss = time
  @footing -= 1
  if @footing == 0 { @ending = Ending { time, cause: :fell } }
}

fn Model.wait_until(edit self, time: Int) {
  fade = (15_000.0 * (0.9 * F64(@stride)).log2()).round().to_int_clamped()
  end = if @mode == :sprint { min(fade, 90_000) } else { fade }
  while @ending is none {
    silence = time_of(@quiet_since + 4 * @stride)
    if silence > time or silence >= end { break }
    @quiet_since += 3 * @stride
    @stumble(silence, :silence)
  }

  if @ending is none and time >= end {
    @ending = Ending { time: end, cause: if end < fade { :summit } else { :faded } }
  }
}

fn Model.pause(edit self, time: Int) {
  @wait_until(time)
  (@run, @is_starting_afresh) = ([], true)
}

fn Model.tap(edit self, time: Int) -> Outcome {
  @wait_until(time)
  if @ending is not none or time < -130 { return :ignored }
  if @is_second_key(time) { return :ignored }
  landed = @beat_for(time)
  if landed is some(place) {
    if place <= @last_step { return :ignored }
    is_own = (place - @anchor) % @stride == 0
    if @is_starting_afresh and not is_own { return :ignored }
    if is_own or @run.last() == place - @stride_of(:up) { return @step(place, time) }
  }

  @stumble(time, :off_beat)
  :stumbled
}

fn Model.step(edit self, place: Int, time: Int) -> Outcome {
  gap = place - (@run.last() else place - @stride)
  toward = Shift.all.first_where(shift => @stride_of(shift) == gap and @is_open(shift, time))
  if @run.size > 1 and gap != @run[1] - @run[0] or gap != @stride and toward is none {
    @stumble(time, :broken_stride)
    @run = [place - gap]
  }

  @run = if toward is none { [place] } else { @run + [place] }
  could_be_own = @hit(@stride, time) is some((own, _)) and own > @last_step and own != place
  shift = if @run.size == 5 or @run.size == 4 and not could_be_own { toward } else { none }
  if shift is some(made) {
    if made == :up { _ = @splits.pop() } else { @splits.push(gap / @stride) }
    (@anchor, @stride, @run) = (place, gap, [place])
  }

  due = time_of(place)
  pace = pace_of(@stride, due).round().to_int_clamped(0, 1000)
  points = pace / 10 * min(1 + @combo / 20, 5)
  @steps.push(Scored { step: Step { time: due, late: time - due, pace, shift }, points })
  (@last_step, @last_step_tapped, @quiet_since) = (place, time, place)
  @is_starting_afresh = false
  @combo += 1
  if @combo % 20 == 0 and @footing < 6 { @footing += 1 }
  if shift is some(made) { :shifted(made) } else { :stepped }
}

// The times of a few more taps. `clumsiness` is the chance in a hundred that they go wrong.
fn Model.next_taps(self, edit dice: random.Rng, clumsiness: Int) -> List<Int> {
  is_clumsy = dice.below(100) < clumsiness
  shift = Shift.all[dice.below(3)]
  is_tempted = @is_open(shift, time_of(@last_step)) and dice.below(8) == 0
  stride = if is_clumsy {
    [@stride_of(shift), @stride, 4 * @stride, 9 * @stride][dice.below(4)]
  } else if is_tempted {
    @stride_of(shift)
  } else {
    @stride
  }

  from = @quiet_since - (@quiet_since - @anchor).floor_mod(@stride)
  beat_length = time_of(from + @stride) - time_of(from)
  shake = if is_clumsy { beat_length / 2 } else { beat_length / 10 }
  var times = List<Int>()
  for i in 1..=(if is_clumsy { 1 + dice.below(4) } else { 3 }) {
    for _ in 0..(if is_clumsy { 1 + dice.below(2) } else { 1 }) {
      time = time_of(from + i * stride) + dice.below(2 * shake + 1) - shake
      times.push(time)
      if is_clumsy and dice.below(3) == 0 { times.push(time + dice.below(40)) }
    }
  }

  times.sorted()
}

fn compare_a_climb(mode: Mode, seed: u64) -> Climb {
  var dice = random.new(seed), climb = Climb(mode), model = Model { mode }, now = -3000
  clumsiness = [0, 2, 6, 30][dice.below(4)]
  while model.ending is none and now < 120_000 {
    for wanted in model.next_taps(edit dice, clumsiness) {
      now = max(now + 1, wanted)
      if model.is_toss_up(now) { continue }
      if dice.below(20) == 0 {
        climb.pause(now)
        model.pause(now)
      }

      expect climb.tap(now) == model.tap(now)
      expect climb.tally.steps.last() == model.steps.last()
      expect climb.tally.stumbles == model.stumbles and climb.ending == model.ending
      expect climb.tally.combo == model.combo and climb.tally.footing == model.footing
    }
  }

  expect climb.tally.score == model.steps.sum(scored => scored.points)
  climb
}

test "a climb agrees with the plain model" (mode: Mode, seed: u64) {
  _ = compare_a_climb(mode, seed)
}

test "the model's climbs meet every shift, every fault and every end" {
  climbs = List.filled_by(60, seed => compare_a_climb(:sprint, u64(seed)))
  for shift in Shift.all {
    expect climbs.any(climb => climb.tally.steps.any(scored => scored.step.shift == shift))
  }

  for fault in Fault.all {
    expect climbs.any(climb => climb.tally.stumbles.any(stumble => stumble.fault == fault))
  }

  for cause in [Cause.summit, :fell, :faded] {
    expect climbs.any(climb => climb.ending?.cause == cause)
  }
}
