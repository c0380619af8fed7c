// Paints the rival's shifts and its end. They're flags that stand above the stair, where the arches
// hang below it, in a color that nothing else has.
import browser
import ./colors { night }
import ./race { Mark }
import ./tower { Camera }

const font_share = 0.042
const least_font_size = 12.0

pub fn paint(pen: CanvasRenderingContext2D, camera: Camera, mark: Mark) {
  // The end's flag flies higher, since it may come straight after a shift.
  (label, height) = match mark.shift {
    some(:up) => ("Rival: up a layer", 0.38)
    some(:half) => ("Rival: every 2nd", 0.38)
    some(:third) => ("Rival: every 3rd", 0.38)
    none => ("Rival ends", 0.52)
  }

  foot = camera.project(mark.time, mark.time, 1.0)
  top = camera.project(mark.time, mark.time, 1.0, lift: height)
  pen.global_alpha = camera.clarity(mark.time)
  pen.stroke_style = colors.rival.css()
  pen.fill_style = colors.rival.css()
  pen.line_width = 3.0 * foot.scale
  pen.begin_path()
  pen.move_to(foot.x, foot.y)
  pen.line_to(top.x, top.y)
  pen.stroke()

  // It flies toward the line as it approaches, so that a narrow screen shows it sooner.
  size = max(font_share * camera.radius, least_font_size) * top.scale
  pen.font = "700 {size.round()}px system-ui, sans-serif"
  tail = top.x - pen.measure_text(label).width - 1.7 * size
  pen.begin_path()
  pen.move_to(top.x, top.y)
  pen.line_to(tail, top.y)
  pen.line_to(tail + 0.7 * size, top.y + 0.9 * size)
  pen.line_to(tail, top.y + 1.8 * size)
  pen.line_to(top.x, top.y + 1.8 * size)
  pen.fill()
  pen.fill_style = night.css()
  pen.text_align = :right
  pen.text_baseline = :middle
  pen.fill_text(label, top.x - 0.5 * size, top.y + 0.95 * size)
  pen.global_alpha = 1
}
