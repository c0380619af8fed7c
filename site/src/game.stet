// The page's state: the climb that's on show, its clock, and what the player is doing.
import browser
import ./climb { Climb, Mode }
import ./ghost
import ./speaker { Speaker }

pub type Phase = title | climbing | results

// The title opens on a climb that's well under way, and starts another before that one grows large.
const title_head_start = 24_000
const title_length = 600_000

const count_in = 2700

// The pause between a climb's end and its results, which also soaks up the last few taps.
const curtain_time = 1500

pub var phase = Phase.title
pub var current = Climb(:endless)

// The climb's time at the latest frame, and the browser's time when that was 0.
pub var now = title_head_start
pub var origin = window.performance.now() - F64(title_head_start)

fn set_clock(time: Int) {
  @now = time
  @origin = window.performance.now() - F64(time)
}

pub fn time_at(time_stamp: F64) -> Int { (time_stamp - @origin).round().to_int_clamped() }

pub fn show_title() {
  @phase = :title
  @current = Climb(:endless)
  set_clock(title_head_start)
}

pub fn start(mode: Mode) {
  Speaker.wake()
  @phase = :climbing
  @current = Climb(mode)
  set_clock(-count_in)
}

// A tap is timed by when it happened, since its handler may run a frame later.
pub fn tap(time_stamp: F64) {
  if @phase == :climbing { _ = @current.tap(time_at(time_stamp)) }
}

task keep_time {
  loop {
    time = time_at(await Window.next_frame())
    match @phase {
      :title => haunt(time)
      :climbing => climb_on(time)
      :results => {}
    }
  }
}

fn haunt(time: Int) {
  if time > title_length { return show_title() }
  @now = time
  ghost.play(edit @current, time)
}

fn climb_on(time: Int) {
  @now = time
  @current.advance(time)
  if @current.ending is some(ending) and time > ending.time + curtain_time { @phase = :results }
}
