// Paints the tower and its steps.
import browser
import math { tau }
import ./colors { Color, heat, night, white }
import ./tower { Camera, Point, Slab }

pub const inner_reach = 0.56
const column_reach = 0.34
const thickness = 0.055
const flutes = 14
const summit_color = Color { r: 245.0, g: 184.0, b: 90.0 }
const porch_color = Color { r: 112.0, g: 106.0, b: 176.0 }

pub fn paint_column(pen: CanvasRenderingContext2D, camera: Camera, height: F64) {
  half_width = camera.radius * column_reach
  stone = pen.create_linear_gradient(camera.x - half_width, 0, camera.x + half_width, 0)
  stone.add_color_stop(0, "#0f0e2b")
  stone.add_color_stop(0.62, "#27235a")
  stone.add_color_stop(1, "#131133")
  pen.fill_style = stone
  pen.fill_rect(camera.x - half_width, 0, 2.0 * half_width, height)

  // The flutes turn with the stair.
  for flute in 0..flutes {
    angle = camera.angle(0) + tau * F64(flute) / F64(flutes)
    if angle.cos() <= 0.0 { continue }
    pen.fill_style = night.css(0.4 * angle.cos())
    pen.fill_rect(camera.x + half_width * angle.sin() - 1.0, 0, 2, height)
  }
}

pub fn paint_slab(pen: CanvasRenderingContext2D, camera: Camera, slab: Slab) {
  opacity = slab.opacity * camera.clarity(slab.from)
  if opacity < 0.01 { return }
  times = times_along(slab)
  outer = times.map(time => camera.project(time, slab.from, 1.0))
  inner = times.map(time => camera.project(time, slab.from, inner_reach))
  color = heat(slab.pace)
  if slab.kind != :untaken {
    paint_solid(pen, camera, slab, outer, inner)
  } else {
    outline(pen, outer + inner.reversed())
    pen.fill_style = color.css(0.16 * opacity)
    pen.fill()
    pen.line_width = 1
    pen.stroke_style = color.css(0.4 * opacity)
    pen.stroke()

    // The bright edge is the beat itself.
    outline(pen, [outer[0], inner[0]])
    pen.line_width = 3.0 * outer[0].scale
    pen.stroke_style = color.toward(white, 0.35).css(opacity)
    pen.stroke()
  }
}

fn paint_solid(
  pen: CanvasRenderingContext2D,
  camera: Camera,
  slab: Slab,
  outer: [Point],
  inner: [Point],
) {
  clarity = camera.clarity(slab.from)
  stone = match slab.kind {
    :porch => porch_color
    :summit => summit_color
    :taken | :untaken => heat(slab.pace)
  }

  color = stone.toward(white, 0.75 * camera.flash(slab.from)).toward(night, 1.0 - clarity)
  pen.global_alpha = min(3.0 * clarity, 1.0)

  // The walls that face away are painted too, and the tread then covers them.
  last = outer.size - 1
  paint_wall(pen, camera, [outer[0], inner[0]], color.toward(night, 0.62))
  paint_wall(pen, camera, [outer[last], inner[last]], color.toward(night, 0.62))
  paint_wall(
    pen,
    camera,
    if camera.is_in_front(slab.from) { outer } else { inner },
    color.toward(night, 0.42),
  )
  outline(pen, outer + inner.reversed())
  pen.fill_style = color.css()
  pen.fill()
  pen.global_alpha = 1
}

fn paint_wall(pen: CanvasRenderingContext2D, camera: Camera, top: [Point], color: Color) {
  drop = thickness * camera.radius
  outline(
    pen,
    top + top.reversed().map(point => Point { ..point, y: point.y + drop * point.scale }),
  )
  pen.fill_style = color.css()
  pen.fill()
}

// Enough times to make a slab's edge look round. They stop short, to leave a gap before the next.
fn times_along(slab: Slab) -> List<Int> {
  length = slab.until - slab.from
  span = length - min(length / 6, 34)
  pieces = 1 + span / 110
  List.filled_by(pieces + 1, i => slab.from + span * i / pieces)
}

fn outline(pen: CanvasRenderingContext2D, points: [Point]) {
  pen.begin_path()
  for point in points { pen.line_to(point.x, point.y) }
  pen.close_path()
}
