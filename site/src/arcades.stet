// Paints the layers that the player isn't on. The slower ones are rows of arches under the stair,
// spanning two steps and three, and the faster one is a row of posts along its inner edge. Each is
// as bright as it is loud.
import browser
import math { pi }
import ./climb { Climb }
import ./colors { Color, night, white }
import ./layers { Layer }
import ./rhythm { Rhythm }
import ./shapes { paint_disk }
import ./shifting
import ./stair { inner_reach }
import ./tower { Camera }

// The arches and posts are drawn only round the front of the tower.
const front_time = 1800

const arch_height = 0.11
const arch_pieces = 16

table Arcade | layer: Layer | label: Str | lift: F64 | color: Color {
  half       | :half        | "2"        | -0.23     | colors.half
  third      | :third       | "3"        | -0.39     | colors.third
}

pub fn paint_posts(pen: CanvasRenderingContext2D, camera: Camera, rhythm: Rhythm) {
  pen.line_width = 2
  for post in rhythm.beats(:one_up, camera.now - front_time, camera.now + front_time) {
    foot = camera.project(post.time, post.time, inner_reach - 0.06, lift: 0.03)
    pen.stroke_style =
      white.css(0.55 * rhythm.loudness(:one_up, post.time) * frontness(camera, post.time))
    pen.begin_path()
    pen.move_to(foot.x, foot.y)
    pen.line_to(foot.x, foot.y - 0.05 * camera.radius)
    pen.stroke()
  }
}

pub fn paint_arcades(pen: CanvasRenderingContext2D, camera: Camera, rhythm: Rhythm) {
  paint_plumb_line(pen, camera)
  for arcade in Arcade.all {
    // The arches at the two ends rest on beats that are out of sight.
    beats = rhythm.beats(arcade.layer, camera.now - 2 * front_time, camera.now + 2 * front_time)
    pen.global_alpha = min(1.5 * rhythm.loudness(arcade.layer, camera.now), 1.0)
    pen.stroke_style = fading_at_the_sides(pen, camera, arcade.color)
    pen.line_width = 2
    for i in 1..beats.size {
      paint_arch(pen, camera, arcade, beats[i - 1].time, beats[i].time)
    }

    for lamp in beats { paint_lamp(pen, camera, arcade, lamp.time) }
  }

  pen.global_alpha = 1
}

// Marks the steps that would finish the shift that the player has begun.
pub fn paint_targets(pen: CanvasRenderingContext2D, camera: Camera, climb: Climb) {
  needs = shifting.needs(climb) else return
  if needs.is_too_fast { return }
  pen.fill_style = colors.of_shift(needs.shift).css()
  for time in needs.times {
    if not camera.is_in_front(time) { continue }
    tip = camera.project(time, time, 0.8, lift: 0.02)
    size = 0.028 * camera.radius
    pen.begin_path()
    pen.move_to(tip.x, tip.y)
    pen.line_to(tip.x - size, tip.y - 1.7 * size)
    pen.line_to(tip.x + size, tip.y - 1.7 * size)
    pen.fill()
  }
}

// Every layer strikes as its mark crosses this line.
fn paint_plumb_line(pen: CanvasRenderingContext2D, camera: Camera) {
  pen.line_width = 1.5
  pen.stroke_style = white.css(0.45)
  pen.begin_path()
  pen.move_to(camera.x, camera.project(camera.now, camera.now, inner_reach - 0.06, lift: 0.1).y)
  pen.line_to(camera.x, camera.project(camera.now, camera.now, 1.0, lift: -0.47).y)
  pen.stroke()
}

fn paint_arch(
  pen: CanvasRenderingContext2D,
  camera: Camera,
  arcade: Arcade,
  from: Int,
  until: Int,
) {
  pen.begin_path()
  for piece in 0..=arch_pieces {
    angle = pi * F64(piece) / F64(arch_pieces)
    time = from + (F64(until - from) * (1.0 - angle.cos()) / 2.0).to_int_clamped()
    if (time - camera.now).abs() > front_time { continue }
    point = camera.project(time, time, 1.0, lift: arcade.lift + arch_height * angle.sin())
    pen.line_to(point.x, point.y)
  }

  pen.stroke()
}

fn paint_lamp(pen: CanvasRenderingContext2D, camera: Camera, arcade: Arcade, time: Int) {
  opacity = min(2.0 * frontness(camera, time), 1.0)
  if opacity == 0.0 { return }
  center = camera.project(time, time, 1.0, lift: arcade.lift)
  flash = camera.flash(time)
  radius = max(0.03 * camera.radius, 8.5) * center.scale * (1.0 + 0.45 * flash)
  paint_disk(pen, center, 1.9 * radius, arcade.color.css(0.3 * flash))
  paint_disk(pen, center, radius, arcade.color.toward(white, flash).css(opacity))
  pen.fill_style = night.css(opacity)
  pen.font = "700 {(1.3 * radius).round()}px system-ui, sans-serif"
  pen.text_align = :center
  pen.text_baseline = :middle
  pen.fill_text(arcade.label, center.x, center.y + 0.06 * radius)
}

fn fading_at_the_sides(
  pen: CanvasRenderingContext2D,
  camera: Camera,
  color: Color,
) -> CanvasGradient {
  half_width = 0.88 * camera.radius
  fade = pen.create_linear_gradient(camera.x - half_width, 0, camera.x + half_width, 0)
  for (place, opacity) in [(0.0, 0.0), (0.4, 0.7), (0.75, 0.7), (1.0, 0.0)] {
    fade.add_color_stop(place, color.css(opacity))
  }

  fade
}

// This is 1 at the front of the tower, and 0 at its sides and behind it.
fn frontness(camera: Camera, time: Int) -> F64 {
  max(1.0 - F64(time - camera.now).abs() / F64(front_time), 0.0)
}
