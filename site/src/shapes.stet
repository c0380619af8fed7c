// Shapes that more than one part of the scene paints.
import browser
import math { tau }
import ./tower { Point }

pub fn paint_disk(pen: CanvasRenderingContext2D, center: Point, radius: F64, color: Str) {
  pen.fill_style = color
  pen.begin_path()
  pen.arc(center.x, center.y, radius, 0, tau)
  pen.fill()
}
