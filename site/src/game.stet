// The page's state: the climb that's on show, its clock, and what the player is doing.
import browser
import ./climb { Climb, Mode }
import ./clocks { count_in }
import ./playback { Playback }
import ./recording { Recording }
import ./report { Report }
import ./saved { Best }
import ./session { Climber, Session }
import ./speaker { Speaker }
import ./timing { Timing }

pub type Phase = title | climbing | paused | results

// The title opens on a climb that's well under way, and starts another before that one grows large.
const title_head_start = 24_000
const title_length = 600_000

// The pause between a climb's end and its results, which also soaks up the last few taps.
const curtain_time = 1500

pub var phase = Phase.title
pub var session = Session(:endless, :ghost, Timing {})
pub live current = @session.recording.climb
pub live is_playing = @session.climber is :player
pub live stair_delay = @session.clocks.stair_delay

// What the player's climb races, which is settled as it starts.
pub var rival: Climb? = none

// A shared climb that's the rival until the player goes back to the title.
var challenge: Climb? = none

// The latest best that this climb has set, at a pause or at its end.
var best: Best? = none

// What the results show, or last showed.
pub var report: Report? = none

pub live is_showing_shared =
  @report?.source == :shared and (@phase == :results or @session.climber is :replay(_))

// The climb's time at the latest frame, and the browser's time when that was 0.
pub var now = title_head_start
pub var origin = window.performance.now() - F64(title_head_start)

// The furthest that the climb has got.
pub live reached = @session.clocks.reached

// After a pause the clock is wound back, and runs up to this.
pub live run_up_end = @session.clocks.run_up_end()

// The browser's time when the latest pause began.
pub var pause_began = 0.0

fn set_clock(time: Int) {
  @now = time
  @origin = window.performance.now() - F64(time)
}

pub fn time_at(time_stamp: F64) -> Int { (time_stamp - @origin).round().to_int_clamped() }

pub fn show_title() {
  @phase = :title
  @session = Session(:endless, :ghost, Timing {})
  (@rival, @challenge) = (none, none)
  set_clock(title_head_start)
}

pub fn start(mode: Mode, take climber: Climber = :player) {
  Speaker.wake()
  @phase = :climbing
  @session = Session(mode, climber, saved.timing)
  @rival = if @is_playing { rival_in(mode) } else { none }
  @best = none
  set_clock(-count_in)
}

pub fn watch(finished: Recording) {
  start(finished.climb.mode, climber: :replay(Playback(finished)))
}

pub fn start_over() {
  start(@current.mode, climber: match @session.climber {
    :replay(playback) => :replay(playback.rewound())
    else => @session.climber
  })
}

// Starts a climb from the results.
pub fn climb_from(report: Report) {
  if report.source == :shared { @challenge = report.recording.climb }
  start(report.recording.climb.mode)
}

fn rival_in(mode: Mode) -> Climb? {
  if @challenge is not none { return @challenge }
  saved.read_again()
  saved.kept(mode)?.recording.climb
}

pub fn pause() {
  if @phase != :climbing or @current.ending is not none { return }

  // The latest frame may be well behind the clock.
  @pause_began = window.performance.now()
  climb_on(time_at(@pause_began))
  if @current.ending is none { @phase = :paused }

  // The player may never come back to this climb.
  keep_best()
}

pub fn resume() {
  if @phase != :paused { return }
  Speaker.wake()
  @phase = :climbing
  set_clock(@session.resume(saved.timing))
}

pub fn stop() {
  @session.step_off()
  finish()
}

fn finish() {
  keep_best()
  match @session.climber {
    :player => show(Report {
      source: :played,
      recording: @session.recording,
      allowance: @session.clocks.allowance,
      best: @best,
      rival_score: @rival?.tally.score,
    })
    :ghost => show(Report { source: :ghost, recording: @session.recording })
    :replay(_) => @phase = :results
  }
}

pub fn show_kept(mode: Mode) {
  kept = saved.kept(mode) else return
  show(Report { source: :kept, recording: kept.recording, allowance: kept.allowance })
}

pub fn show_shared(recording: Recording) { show(Report { source: :shared, recording }) }

fn show(report: Report) {
  @report = report
  @phase = :results
}

// A climb that isn't over is kept as if the player had stepped off.
fn keep_best() {
  if not @is_playing { return }
  @best = saved.offer(@session.stepped_off(), @session.clocks.allowance, @best) else @best
}

// The player may leave before the results.
task keep_final_climb {
  run while @phase == :climbing and @current.ending is not none

  keep_best()
}

// A tap is timed by when it happened, since its handler may run a frame later.
pub fn tap(time_stamp: F64) {
  // A press is judged once at most.
  claim Climb.tap.calls.size <= 1

  if @phase == :climbing { @session.tap(time_at(time_stamp)) }
}

// Keys can't reach a page that's hidden or has lost the focus, so the climb waits.
task pause_when_away {
  loop {
    await Window.wait_for(["blur", "visibilitychange"])
    pause()
  }
}

task keep_time {
  loop {
    time = time_at(await Window.next_frame())
    match @phase {
      :title => haunt(time)
      :climbing => climb_on(time)
      :paused | :results => {}
    }
  }
}

fn haunt(time: Int) {
  if time > title_length { return show_title() }
  @now = if Window.matches_media("(prefers-reduced-motion: reduce)") {
    title_head_start
  } else {
    time
  }

  @session.advance(@now)
}

fn climb_on(time: Int) {
  @now = time
  @session.advance(time)
  if @current.ending is some(ending) and time > ending.time + curtain_time { finish() }
}
