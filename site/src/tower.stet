// The shape of the stair. Time winds round a tower, with the present at the front, the future
// rising away to the right, and the past falling away to the left. A step is one beat long.
import math { tau }
import ./climb { Climb }
import ./pulse { minute }
import ./rhythm { Rhythm, loudness_at }

const turn_time = 7500.0
pub const sight_ahead = 9500
pub const sight_behind = 11_000

// A beat that went by untaken stays in sight for this long.
const linger_time = 1500
const porch_time = 8000
const summit_time = 2000

// These are in units of the stair's radius.
const rise_per_turn = 1.12
const tilt = 0.33
const perspective = 0.13

// `x` and `y` are where the stair's outer edge is at `now`, in pixels.
pub data Camera { x: F64, y: F64, radius: F64, now: Int }

pub data Point { x: F64, y: F64, scale: F64 }

pub type Kind = porch | taken | untaken | summit
pub data Slab { from: Int, until: Int, pace: F64, kind: Kind, opacity: F64 = 1.0 }

// As `aside` goes from 0 to 1, the tower makes room for the title: to its left in a wide window,
// and below in a tall one.
pub fn Camera.fitting(width: F64, height: F64, aside: F64, now: Int) -> Camera {
  (across, down) = if width > height {
    (0.5 + 0.23 * aside, 0.55)
  } else {
    (0.5, 0.55 - 0.3 * aside)
  }

  radius = min(width * (0.6 - (if width > height { 0.33 } else { 0.1 }) * aside), height * 0.43)
  Camera { x: width * across, y: height * down, radius, now }
}

pub fn Camera.angle(self, time: Int) -> F64 { tau * F64(time - @now) / turn_time }

pub fn Camera.is_in_front(self, time: Int) -> Bool { @angle(time).cos() >= 0.0 }

// The point that's as far round as `time`, and `lift` above the stair's height at `level`. `reach`
// is 0 on the tower's axis and 1 at the outer edge.
pub fn Camera.project(self, time: Int, level: Int, reach: F64, lift: F64 = 0.0) -> Point {
  angle = @angle(time)
  depth = 1.0 - reach * angle.cos()
  scale = 1.0 / (1.0 + perspective * depth)
  height = rise_per_turn * F64(level - @now) / turn_time + lift + tilt * depth
  Point { x: @x + @radius * reach * angle.sin() * scale, y: @y - @radius * height * scale, scale }
}

// Things dim as they go round the back, and vanish at the limits of sight.
pub fn Camera.clarity(self, time: Int) -> F64 {
  ahead = F64(@now + sight_ahead - time) / 3500.0
  behind = F64(time - (@now - sight_behind)) / 9000.0
  min(ahead, behind).clamp(0.0, 1.0) * (0.72 + 0.28 * @angle(time).cos())
}

// A beat lights up as it strikes, and this falls from 1 to 0 just afterward.
pub fn Camera.flash(self, time: Int) -> F64 {
  if time <= @now { max(1.0 - F64(@now - time) / 300.0, 0.0) } else { 0.0 }
}

// The steps in sight, from the lowest up.
pub fn slabs(climb: Climb, now: Int) -> List<Slab> {
  steps = climb.tally.steps
  first = steps.partition_point(scored => scored.step.time < now - sight_behind)
  var found = porch(now)
  for scored in steps[first..] {
    (time, pace) = (scored.step.time, F64(scored.step.pace))
    if edit found.last() is some(previous) { previous.until = min(previous.until, time) }
    found.push(Slab { from: time, until: time + beat_length(pace), pace, kind: :taken })
  }

  untaken_from = max(steps.last().map(last => last.step.time + 1) else 0, now - linger_time)
  top = min(climb.mode.length else Int.max_value(), now + sight_ahead)
  for next in climb.rhythm.beats(:followed, untaken_from, top) {
    pace = climb.rhythm.pace(:followed, next.time)
    opacity =
      min(2.0 * loudness_at(pace), 1.0) * min(1.0 + F64(next.time - now) / F64(linger_time), 1.0)
    found.push(Slab {
      from: next.time,
      until: next.time + beat_length(pace),
      pace,
      kind: :untaken,
      opacity,
    })
  }

  if climb.mode.length == top {
    found.push(Slab { from: top, until: top + summit_time, pace: 0.0, kind: :summit })
  }

  found
}

// The count-in's beats are already solid, so that the figure has something to walk up.
fn porch(now: Int) -> List<Slab> {
  opening = Rhythm {}
  beats = opening.beats(:followed, -porch_time, 1)
  var found = List<Slab>()
  for i in 1..beats.size {
    (from, until) = (beats[i - 1].time, beats[i].time)
    if from >= now - sight_behind { found.push(Slab { from, until, pace: 0.0, kind: :porch }) }
  }

  found
}

pub fn beat_length(pace: F64) -> Int { (minute / pace).to_int_clamped(1, 10_000) }
