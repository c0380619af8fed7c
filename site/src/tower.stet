// The shape of the stair. Time winds round a tower, with the present at the front, the future
// rising away to the right, and the past falling away to the left. Each step is as long as its
// beat.
import math { tau }
import ./climb { Climb }
import ./pulse { minute }
import ./rhythm { loudness_at }

const turn_time = 7500.0
pub const sight_ahead = 9500
pub const sight_behind = 11_000

// A beat that went by untaken stays in sight for this long.
const linger_time = 1500

// These are in units of the stair's radius.
const rise_per_turn = 1.12
const tilt = 0.33
const perspective = 0.13

// `x` and `y` are where the stair's outer edge is at `now`, in pixels.
pub data Camera { x: F64, y: F64, radius: F64, now: Int }

pub data Point { x: F64, y: F64, scale: F64 }

// A step that hasn't been taken is only an outline.
pub data Slab { from: Int, until: Int, pace: F64, is_taken: Bool, opacity: F64 }

// `across` places the tower, from 0 at the window's left to 1 at its right.
pub fn Camera.fitting(width: F64, height: F64, across: F64, now: Int) -> Camera {
  Camera { x: width * across, y: height * 0.55, radius: min(width * 0.6, height * 0.43), now }
}

pub fn Camera.angle(self, time: Int) -> F64 { tau * F64(time - @now) / turn_time }

pub fn Camera.is_in_front(self, time: Int) -> Bool { @angle(time).cos() >= 0.0 }

// The point that's as far round as `time`, and `lift` above the stair's height at `level`. `reach`
// is 0 on the tower's axis and 1 at the outer edge.
pub fn Camera.project(self, time: Int, level: Int, reach: F64, lift: F64 = 0.0) -> Point {
  angle = @angle(time)
  depth = 1.0 - reach * angle.cos()
  scale = 1.0 / (1.0 + perspective * depth)
  height = rise_per_turn * F64(level - @now) / turn_time + lift + tilt * depth
  Point { x: @x + @radius * reach * angle.sin() * scale, y: @y - @radius * height * scale, scale }
}

// Things dim as they go round the back, and vanish at the limits of sight.
pub fn Camera.clarity(self, time: Int) -> F64 {
  left = min(@now + sight_ahead - time, time - (@now - sight_behind))
  (F64(left) / 3500.0).clamp(0.0, 1.0) * (0.72 + 0.28 * @angle(time).cos())
}

// The steps in sight, from the lowest up.
pub fn slabs(climb: Climb, now: Int) -> List<Slab> {
  steps = climb.tally.steps
  first = steps.partition_point(scored => scored.step.time < now - sight_behind)
  var found = List<Slab>()
  for scored in steps[first..] {
    (time, pace) = (scored.step.time, F64(scored.step.pace))
    if edit found.last() is some(previous) { previous.until = min(previous.until, time) }
    found.push(Slab {
      from: time,
      until: time + beat_length(pace),
      pace,
      is_taken: true,
      opacity: 1.0,
    })
  }

  untaken_from = max(steps.last().map(last => last.step.time + 1) else 0, now - linger_time)
  for next in climb.rhythm.beats(:followed, untaken_from, now + sight_ahead) {
    pace = climb.rhythm.pace(:followed, next.time)
    opacity =
      min(2.0 * loudness_at(pace), 1.0) * min(1.0 + F64(next.time - now) / F64(linger_time), 1.0)
    found.push(Slab {
      from: next.time,
      until: next.time + beat_length(pace),
      pace,
      is_taken: false,
      opacity,
    })
  }

  found
}

pub fn beat_length(pace: F64) -> Int { (minute / pace).to_int_clamped(1, 10_000) }
