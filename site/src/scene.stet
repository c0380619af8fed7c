// The canvas, and the order that things are painted on it.
import browser
import ./arcades
import ./backdrop
import ./climb { Climb }
import ./colors { white }
import ./figure
import ./flags
import ./game
import ./race
import ./rivals
import ./stair
import ./tower { Camera, sight_ahead }

const star_count = 110
const glide_time = 160.0

// A rival's flag is taken down once it has passed round the side of the tower.
const flag_linger_time = 1800

pub view Scene() {
  <canvas
    role="img"
    aria-label="A spiral stair, with a step for each beat"
    on.mount={await animate(element)}
  ></canvas>
}

fn animate(canvas: HTMLCanvasElement) {
  pen = canvas.get_context("2d") else return
  var aside = if game.phase == :title { 1.0 } else { 0.0 }
  var last_frame = await Window.next_frame()
  loop {
    frame = await Window.next_frame()
    wanted = if game.phase == :title { 1.0 } else { 0.0 }
    aside = wanted + (aside - wanted) * ((last_frame - frame) / glide_time).exp()
    last_frame = frame

    (width, height) = (F64(canvas.client_width), F64(canvas.client_height))
    fit(canvas, pen, width, height)
    camera = Camera.fitting(width, height, aside, stair_time())
    paint_stars(pen, width, height, camera.now)
    if game.phase == :title {
      paint_tower(pen, camera, height, backdrop.current, none)
    } else {
      // The player's shift won't outlast their pause.
      is_called_off = game.phase == :paused and game.is_playing
      paint_tower(pen, camera, height, game.current, rivals.current, has_targets: not is_called_off)
    }
  }
}

fn stair_time() -> Int {
  if game.phase == :title { backdrop.now } else { game.now - game.session.clocks.stair_delay }
}

// Clears the canvas, and gives it the screen's own pixels, up to twice the page's.
fn fit(canvas: HTMLCanvasElement, pen: CanvasRenderingContext2D, width: F64, height: F64) {
  density = min(window.device_pixel_ratio, 2.0)
  (across, down) = ((width * density).to_int_clamped(), (height * density).to_int_clamped())
  if canvas.width != across or canvas.height != down {
    canvas.width = across
    canvas.height = down
  }

  pen.set_transform(density, 0, 0, density, 0, 0)
  pen.clear_rect(0, 0, width, height)
  pen.line_cap = :round
  pen.line_join = :round
}

// The stars sink as the stair rises. Irrational steps scatter them with no need for a table.
fn paint_stars(pen: CanvasRenderingContext2D, width: F64, height: F64, now: Int) {
  for star in 0..star_count {
    n = F64(star)
    nearness = (n * 0.381966).floor_mod(1.0)
    x = (n * n * 0.754878).floor_mod(1.0)
    y = (n * 0.569840 + F64(now) * (1.0 + 2.0 * nearness) / 300_000.0).floor_mod(1.0)
    pen.fill_style = white.css(0.12 + 0.45 * nearness)
    pen.fill_rect(x * width, y * height, 1.0 + nearness, 1.0 + nearness)
  }
}

fn paint_tower(
  pen: CanvasRenderingContext2D,
  camera: Camera,
  height: F64,
  climb: Climb,
  rival: Climb?,
  has_targets: Bool = true,
) {
  slabs = tower.slabs(climb, camera.now)
  (from, until) = (camera.now - flag_linger_time, camera.now + sight_ahead)
  marks = rival.map(other => race.marks(other, from, until)) else []
  for is_front in [false, true] {
    if is_front {
      stair.paint_column(pen, camera, height)
      arcades.paint_posts(pen, camera, climb.rhythm)
    }

    for slab in slabs {
      if camera.is_in_front((slab.from + slab.until) / 2) == is_front {
        stair.paint_slab(pen, camera, slab)
      }
    }

    for mark in marks {
      if camera.is_in_front(mark.time) == is_front { flags.paint(pen, camera, mark) }
    }
  }

  if climb.ending is none {
    arcades.paint_arcades(pen, camera, climb.rhythm)
    if has_targets { arcades.paint_targets(pen, camera, climb) }
  }

  figure.paint(pen, camera, climb)
}
