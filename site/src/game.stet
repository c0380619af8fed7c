// Which screen is showing, the climb that's under way, and what leads from one screen to the next.
import browser
import ./backdrop
import ./climb { Climb, Mode }
import ./clocks { count_in }
import ./keeping
import ./playback { Playback }
import ./recording { Recording }
import ./report { Report }
import ./rivals
import ./saved
import ./session { Climber, Session }
import ./speaker { Speaker }
import ./stopwatch { Stopwatch }
import ./timing { Timing }

pub type Phase = title | climbing | paused | results

// The wait between a climb's end and its results, which also soaks up the last few taps.
const curtain_time = 1500

pub var phase = Phase.title

// These two are the latest climb's. Nothing shows them until one has been started.
pub var session = Session(:endless, :ghost, Timing {})
pub var stopwatch = Stopwatch(-count_in)

// The browser's time when the latest pause began.
pub var pause_began = 0.0

pub live current = @session.recording.climb
pub live now = @stopwatch.now
pub live is_playing = @session.climber is :player

pub live is_showing_shared = report.latest?.source == :shared
  and (@phase == :results or @phase != :title and @session.climber is :replay(_))

pub fn show_title() {
  @phase = :title
  rivals.forget()
  backdrop.start_again()
}

pub fn start(mode: Mode, take climber: Climber = :player) {
  Speaker.wake()
  @phase = :climbing
  @session = Session(mode, climber, saved.timing)
  rivals.choose_for(@session)
  keeping.start_afresh()
  @stopwatch = Stopwatch(-count_in)
}

pub fn start_over() { start(@current.mode, climber: @session.climber.rewound()) }

pub fn watch(finished: Recording) {
  start(finished.climb.mode, climber: :replay(Playback(finished)))
}

// Starts a climb from the results.
pub fn climb_from(shown: Report) {
  if shown.source == :shared { rivals.accept_challenge(shown.recording.climb) }
  start(shown.recording.climb.mode)
}

pub fn pause() {
  if @phase != :climbing or @current.ending is not none { return }

  // The latest frame may be well behind the clock.
  @pause_began = window.performance.now()
  advance(@pause_began)
  if @current.ending is none { @phase = :paused }

  // The player may never come back to this climb.
  keeping.keep(@session)
}

pub fn resume() {
  if @phase != :paused { return }
  Speaker.wake()
  @phase = :climbing
  @stopwatch = Stopwatch(@session.resume(saved.timing))
}

pub fn stop() {
  @session.step_off()
  finish()
}

fn finish() {
  keeping.keep(@session)
  report.on_finished(@session)
  @phase = :results
}

pub fn show_kept(mode: Mode) {
  report.on_kept(saved.kept(mode) else return)
  @phase = :results
}

pub fn show_shared(recording: Recording) {
  report.on_shared(recording)
  @phase = :results
}

// A tap is timed by when it happened, since its handler may run a frame later.
pub fn tap(time_stamp: F64) {
  // A press is judged once at most.
  claim Climb.tap.calls.size <= 1

  if @phase == :climbing { @session.tap(@stopwatch.time_at(time_stamp)) }
}

fn advance(time_stamp: F64) {
  @stopwatch.now = @stopwatch.time_at(time_stamp)
  @session.advance(@now)
  if @current.ending is some(ending) and @now > ending.time + curtain_time { finish() }
}

task keep_time {
  loop {
    time_stamp = await Window.next_frame()
    match @phase {
      :title => backdrop.advance(time_stamp)
      :climbing => advance(time_stamp)
      :paused | :results => {}
    }
  }
}

// Keys can't reach a page that's hidden or has lost the focus, so the climb waits.
task pause_when_away {
  loop {
    await Window.wait_for(["blur", "visibilitychange"])
    pause()
  }
}

// The player may leave before the results.
task keep_final_climb {
  run while @phase == :climbing and @current.ending is not none

  keeping.keep(@session)
}
