// The page's state: the climb that's on show, and its clock.
import ./climb { Climb }
import ./ghost

// The title opens on a climb that's well under way.
const title_head_start = 24_000

pub var current = Climb(:endless)
pub var now = title_head_start

task keep_time {
  origin = await Window.next_frame() - F64(@now)
  loop {
    @now = (await Window.next_frame() - origin).to_int_clamped()
    ghost.play(edit @current, @now)
  }
}
