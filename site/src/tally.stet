// The record of a climb: its steps and stumbles, and the resulting score, combo and footing.
import ./layers { Shift }

pub const full_footing = 6

// Each time that the combo grows by this much, the multiplier rises and a foothold comes back.
pub const combo_stage = 20
const top_multiplier = 5

// One fumble often makes several bad taps, so those within this time of it cost no more footing.
const stumble_grace = 700

// `time` is the beat's, and the tap came `late` milliseconds after it. `pace` is that of the layer
// that the step was taken on, and `shift` is how the step got there, if it completed a shift.
pub data Step { time: Int, late: Int = 0, pace: Size, shift: Shift? = none }

pub data Scored { step: Step, points: Int }

pub type Fault = off_beat | broken_stride | silence
pub data Stumble { time: Int, fault: Fault }

pub type Tally {
  pub readonly steps: List<Scored> = [],
  pub readonly stumbles: List<Stumble> = [],
  pub readonly score: Int = 0,
  pub readonly combo: Size = 0,
  pub readonly best_combo: Size = 0,
  pub readonly footing: Int = full_footing,
  grace_until: Int? = none,
}
  // Beats that coincide have one time, so they can't be more than one step.
  claim every later in 0..@steps.size {
    every earlier in 0..later { @steps[earlier].step.time < @steps[later].step.time }
  }
  claim @score == @steps.sum(scored => scored.points)
  claim @combo <= @best_combo <= @steps.size
  claim 0 <= @footing <= full_footing
  // No foothold is lost without a stumble.
  claim full_footing - @footing <= @stumbles.size

pub fn Tally.new() -> Tally { Tally {} }

pub fn multiplier(combo: Size) -> Int { min(1 + combo / combo_stage, top_multiplier) }

// A step earns a point for each ten beats a minute, times the multiplier.
pub fn points_for(pace: Size, combo: Size) -> Int { pace / 10 * multiplier(combo) }

pub proof fn faster_earns_more(slow: Size, fast: Size, combo: Size) {
  claim if fast >= slow { points_for(fast, combo) >= points_for(slow, combo) }
  claim if fast >= slow + 10 { points_for(fast, combo) > points_for(slow, combo) }
}

// Whether a beat at `time` is still to be scored.
pub fn Tally.is_fresh(self, time: Int) -> Bool {
  claim result == every scored in @steps { scored.step.time < time }

  last = @steps.last() else return true
  time > last.step.time
}

pub fn Tally.add_step(edit self, step: Step) {
  proved require @is_fresh(step.time)
  claim @steps == old @steps + [Scored { step, points: points_for(step.pace, old @combo) }]
  claim @combo == old @combo + 1 and @footing >= old @footing and @stumbles == old @stumbles
  claim @best_combo == max(old @best_combo, @combo) and @grace_until == old @grace_until

  // Every twentieth step in a row wins a foothold back, up to six.
  claim @footing == old @footing + (if @combo % 20 == 0 and old @footing < 6 { 1 } else { 0 })

  points = points_for(step.pace, @combo)
  @steps.push(Scored { step, points })
  @score += points
  @combo += 1
  @best_combo = max(@best_combo, @combo)
  if @combo % combo_stage == 0 { @footing = min(@footing + 1, full_footing) }
}

pub fn Tally.add_stumble(edit self, stumble: Stumble) {
  claim @steps == old @steps and @score == old @score and @combo == 0
  claim old @footing - 1 <= @footing <= old @footing
  claim @stumbles == old @stumbles + [stumble] and @best_combo == old @best_combo

  // It costs a foothold, unless it's within 700 ms of the latest one that did.
  claim if old @grace_until is some(until) and stumble.time < until {
    @footing == old @footing and @grace_until == until
  } else {
    @footing == max(old @footing - 1, 0) and @grace_until == stumble.time + 700
  }

  @stumbles.push(stumble)
  @combo = 0
  if @grace_until is some(until) and stumble.time < until { return }
  @footing = max(@footing - 1, 0)
  @grace_until = stumble.time + stumble_grace
}

// How late the taps were on average, in milliseconds, leaving out the first `after` steps.
pub fn Tally.lateness(self, after: Size = 0) -> Int {
  steps = @steps[after..]
  if steps.is_empty() { 0 } else { steps.sum(scored => scored.step.late) / steps.size }
}
