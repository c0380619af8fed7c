// A climb, along with the moves that make it again. They're timed by the clock that taps are judged
// by, so a pause's length and the timing allowance leave no trace in them.
import ./climb { Climb, Mode }
import ./clocks { count_in, run_up_length }

// Waiting is a move too, if it brings a silence or the end. A tap can be judged after a silence
// that it came before, when a frame or a pause got there first.
pub type Kind = tap | wait | pause | stop
pub data Move { kind: Kind, time: Int }

// The moves are in the order that they were judged, and leave out whatever changed nothing.
pub type Recording { pub readonly climb: Climb, pub readonly moves: List<Move> = [] }
  // The moves alone give the very same climb, with its steps, stumbles, shifts, score and ending.
  claim identical(@climb, made_by(@climb.mode, @moves))

pub fn Recording.new(mode: Mode) -> Recording { Recording { climb: Climb(mode) } }

// The finished climb that has these moves, unless nobody could have played it.
pub fn Recording.of(mode: Mode, moves: [Move]) -> Recording? {
  claim if result is some(found) {
    identical(found.climb, made_by(mode, moves)) and found.climb.ending is not none
  }

  var recording = Recording(mode), latest = -count_in
  for move in moves {
    invariant recording.climb.mode == mode

    // Only a run-up takes the player back in time. A frame may get any distance ahead of them.
    if move.kind is :tap | :pause {
      if move.time < latest - run_up_length { return none }
      latest = max(latest, move.time)
    }

    recording.make(move)
  }

  if recording.moves == moves and recording.climb.ending is not none { recording } else { none }
}

pub fn Recording.make(edit self, move: Move) {
  match move.kind {
    :tap => @tap(move.time)
    :wait => @advance(move.time)
    :pause => @pause(move.time)
    :stop => @stop(move.time)
  }
}

pub fn Recording.tap(edit self, time: Int) {
  before = progress(@climb)
  _ = @climb.tap(time)
  if progress(@climb) != before { @moves.push(Move { kind: :tap, time }) }
}

pub fn Recording.advance(edit self, time: Int) {
  before = progress(@climb)
  @climb.advance(time)
  if progress(@climb) != before { @moves.push(Move { kind: :wait, time }) }
}

pub fn Recording.pause(edit self, time: Int) {
  before = progress(@climb)
  @climb.pause(time)
  if progress(@climb) != before { @moves.push(Move { kind: :pause, time }) }
}

// Nobody steps off before the first beat, or before one of their moves, even if a tap's time stamp
// ran ahead of the clock.
pub fn Recording.stop(edit self, time: Int) {
  if @climb.ending is not none { return }
  last = max(max(time, 0), @moves.map(move => move.time).max() else 0)
  @climb.stop(last)
  @moves.push(Move { kind: :stop, time: last })
}

// Whatever changes a climb changes one of these.
fn progress(climb: Climb) -> (Int, Int, Bool, Bool) {
  (
    climb.tally.steps.size,
    climb.tally.stumbles.size,
    climb.is_starting_afresh,
    climb.ending is none,
  )
}

// Only claims use the rest of this file.

spec fn made_by(mode: Mode, moves: [Move]) -> Climb {
  move = moves.last() else return Climb(mode)
  after(made_by(mode, moves[..moves.size - 1]), move)
}

fn after(take climb: Climb, move: Move) -> Climb {
  match move.kind {
    :tap => _ = climb.tap(move.time)
    :wait => climb.advance(move.time)
    :pause => climb.pause(move.time)
    :stop => climb.stop(move.time)
  }

  climb
}
