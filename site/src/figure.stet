// Paints the figure on the stair, who hops at each step, reels at a stumble and drops at a fall.
import browser
import math { pi, tau }
import ./climb { Climb }
import ./colors { Color, white }
import ./rhythm { widest_window }
import ./shapes { paint_disk }
import ./shifting { recent_shift }
import ./tower { Camera, Point, beat_length }

const reach = 0.8
const reel_time = 450.0
const ripple_time = 900

pub fn paint(pen: CanvasRenderingContext2D, camera: Camera, climb: Climb) {
  (level, stride) = footwork(climb, camera.now)
  feet = camera.project(
    camera.now,
    level,
    reach,
    lift: 0.035 * (pi * stride).sin() - fall(climb, camera.now),
  )
  reel = climb.tally.stumbles.last().map(last => fresh(camera.now - last.time, reel_time)) else 0.0
  paint_ripple(pen, camera, climb)

  pen.save()
  pen.translate(feet.x, feet.y)
  pen.scale(camera.radius / 340.0, camera.radius / 340.0)
  pen.rotate(0.1 - 0.6 * reel - 4.0 * fall(climb, camera.now))
  leading = if climb.tally.steps.size % 2 == 0 { 1.0 } else { -1.0 }
  paint_figure(pen, leading * (pi * stride).cos(), white.toward(colors.hot, reel))
  pen.restore()
}

// The level that the feet are at, and how far through its latest stride the figure is, from 0 to 1.
fn footwork(climb: Climb, now: Int) -> (Int, F64) {
  // In the run-up after a pause, the figure goes over steps that it has already taken.
  last = climb.tally.steps.last_where(scored => scored.step.time <= now + widest_window)?.step
    else return (now, 0.3)
  length = beat_length(F64(last.pace))
  stride = 1.0 - fresh(now - last.time - last.late, min(0.8 * F64(length), 260.0))
  level = last.time - (F64(length) * (1.0 - stride).powi(3)).to_int_clamped()

  // With no step to stand on, the figure drifts on up, as far as the summit.
  (min(max(level, now - length), climb.mode.length else now + widest_window), stride)
}

// How far the figure has dropped, in units of the stair's radius.
fn fall(climb: Climb, now: Int) -> F64 {
  if climb.ending is some(ending) and ending.cause is :fell | :faded {
    (F64(max(now - ending.time, 0)) / 900.0).powi(2)
  } else {
    0.0
  }
}

// `swing` runs from -1 to 1 as the legs pass each other. The feet are at the origin.
fn paint_figure(pen: CanvasRenderingContext2D, swing: F64, color: Color) {
  halo = pen.create_radial_gradient(0, -30, 0, 0, -30, 80)
  halo.add_color_stop(0, color.css(0.22))
  halo.add_color_stop(1, color.css(0.0))
  pen.fill_style = halo
  pen.fill_rect(-80, -110, 160, 160)

  pen.stroke_style = color.css()
  pen.line_width = 5
  pen.begin_path()
  for side in [swing, -swing] {
    pen.move_to(0, -25)
    pen.line_to(3.0 + 8.0 * side, -14.0 - 3.0 * max(side, 0.0))
    pen.line_to(11.0 * side, -2)
    pen.move_to(0, -43)
    pen.line_to(-1.0 - 8.0 * side, -34)
    pen.line_to(6.0 - 10.0 * side, -29.0 + 3.0 * side)
  }

  pen.stroke()
  pen.line_width = 9
  pen.begin_path()
  pen.move_to(0, -27)
  pen.line_to(0, -42)
  pen.stroke()
  paint_disk(pen, Point { x: 1.5, y: -55.0, scale: 1.0 }, 7.0, color.css())
}

// A ring spreads from the step that completed a shift.
fn paint_ripple(pen: CanvasRenderingContext2D, camera: Camera, climb: Climb) {
  (shift, time) = recent_shift(climb.tally, camera.now - ripple_time) else return
  strength = fresh(camera.now - time, F64(ripple_time))
  center = camera.project(time, time, reach)
  radius = camera.radius * (1.0 - strength * strength)
  pen.stroke_style = colors.of_shift(shift).css(strength)
  pen.line_width = 1.0 + 5.0 * strength
  pen.begin_path()
  pen.ellipse(center.x, center.y, radius, 0.33 * radius, 0, 0, tau)
  pen.stroke()
}

// Falls from 1 to 0 as something ages. It may be a little early, since a tap may be.
fn fresh(age: Int, life: F64) -> F64 {
  if age < -widest_window { 0.0 } else { (1.0 - F64(age) / life).clamp(0.0, 1.0) }
}
