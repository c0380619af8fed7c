// The shape of the whole climb, seen from above. It winds outward and clockwise from twelve
// o'clock, once round for each doubling of the beat.
import math { tau }
import ./pulse { doubling_time }
import ./tally { Step }
import ./tower { beat_length }

const first_radius = 26.0
const turn_spacing = 20.0
const margin = 14.0

pub data Spot { x: F64, y: F64 }

pub fn radius_at(time: Int) -> F64 { first_radius + turn_spacing * F64(time) / F64(doubling_time) }

pub fn spot_at(time: Int) -> Spot {
  angle = tau * F64(time) / F64(doubling_time)
  radius = radius_at(time)
  Spot { x: (radius * angle.sin()).round_to(2), y: (-radius * angle.cos()).round_to(2) }
}

// Half the width of a square that holds the spiral up to `time`.
pub fn extent(time: Int) -> F64 { (radius_at(time) + margin).ceil() }

// An SVG path along the spiral, in arcs that are short enough to pass for it.
pub fn path(from: Int, until: Int) -> Text {
  start = spot_at(from)
  pieces = 1 + max(until - from, 0) / 1500
  var path = "M{start.x} {start.y}"
  for piece in 1..=pieces {
    time = from + (until - from) * piece / pieces
    (end, radius) = (spot_at(time), radius_at(time).round_to(2))
    path.add("A{radius} {radius} 0 0 1 {end.x} {end.y}")
  }

  path
}

// A step covers most of its beat, which leaves a gap before the next.
pub fn step_path(step: Step) -> Text {
  path(step.time, step.time + beat_length(F64(step.pace)) * 3 / 4)
}

// Faster steps are wider, so the spiral swells up to each drop.
pub fn step_width(step: Step) -> F64 { (4.0 + F64(step.pace) / 34.0).clamp(5.0, 17.5).round_to(1) }
