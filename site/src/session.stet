// A climb as it's being played or watched: who makes its taps, and how far it has got. The times
// that it's given are by the drums.
import ./climb { Climb, Mode }
import ./clocks { Clocks }
import ./ghost
import ./playback { Playback }
import ./recording { Recording }
import ./run_up { RunUp }
import ./timing { Timing }

// Who makes the taps.
pub type Climber = player | ghost | replay(Playback)

// The same climber, ready to start from the beginning.
pub fn Climber.rewound(self) -> Climber {
  if self is :replay(playback) { :replay(playback.rewound()) } else { self }
}

pub type Session {
  pub readonly climber: Climber,
  pub readonly recording: Recording,
  pub readonly clocks: Clocks,
  // The run-up of the player's latest pause.
  run_up: RunUp? = none,
}
  // A ghost's climb and a replay never have an allowance.
  claim @climber is :player or @clocks.allowance.delay == 0 and @clocks.stair_delay == 0
  claim every method { (@climber is :player) == (old @climber is :player) }

pub fn Session.new(mode: Mode, take climber: Climber, timing: Timing) -> Session {
  claim (result.climber is :player) == (climber is :player)
  claim result.clocks.allowance.earlier_steps == 0
  claim if climber is :player { result.clocks.goes_by(timing) }

  clocks = Clocks(if climber is :player { timing } else { Timing {} })
  Session { climber, recording: Recording(mode), clocks }
}

// Lets time pass, in which a ghost or a replay makes its own taps.
pub fn Session.advance(edit self, time: Int) {
  @clocks.advance(time)
  match edit @climber {
    :player => @recording.advance(@clocks.judging(time))
    :ghost => ghost.play(edit @recording, time)
    :replay(playback) => playback.play(edit @recording, time)
  }
}

// A person's tap, which does nothing unless they're the one who's climbing.
pub fn Session.tap(edit self, time: Int) {
  claim before Climb.tap(_, judged) { judged == time - old @clocks.allowance.delay }

  // No tap in a run-up costs a combo or a foothold.
  claim if @run_up?.end == @clocks.judged and time < @clocks.run_up_end() {
    @recording.climb.tally.combo >= old @recording.climb.tally.combo
      and @recording.climb.tally.footing >= old @recording.climb.tally.footing
  }

  if @climber is not :player { return }
  if @run_up is some(latest) {
    latest.screen(edit @recording, @clocks.judging(time))
  } else {
    @recording.tap(@clocks.judging(time))
  }
}

// Goes on from a pause, and returns the time to go on from. A pause becomes a move only here, so a
// climb that's ended from one is kept and shared without it.
pub fn Session.resume(edit self, timing: Timing) -> Int {
  spec was = old @clocks
  spec steps = old @recording.climb.tally.steps.size

  // Every pause of a player's climb calls off any shift, and takes up Timing. A ghost and a replay
  // just go on.
  claim if @climber is :player {
    (@recording.climb.is_starting_afresh or @recording.climb.ending is not none)
      and @clocks.goes_by(timing)
      and @run_up?.end == was.judged
  } else {
    identical(@recording, old @recording)
  }

  claim @clocks.allowance.earlier_steps
    == if @clocks.allowance.delay == was.allowance.delay {
      was.allowance.earlier_steps
    } else {
      steps
    }

  // A new allowance neither skips any of the climb nor has any of it judged twice.
  claim @clocks.judged == was.judged and @clocks.reached == was.reached
  claim before Climb.pause(_, time) { time == was.judged }

  // The run-up ends just where the judging stopped. It lasts two seconds, unless it would then
  // start before the count-in. A replay has none.
  claim @clocks.judging(@clocks.run_up_end()) == was.judged
  claim result
    == if @climber is :replay(_) { was.reached } else { max(@clocks.run_up_end() - 2000, -2700) }

  if @climber is :player {
    @run_up = RunUp.from_pause(edit @recording, @clocks.judged)
    @clocks.take_up(timing, @recording.climb.tally.steps.size)
  }

  if @climber is :replay(_) { @clocks.reached } else { @clocks.run_up_start() }
}

// The climb as it would be if the climber stepped off now.
pub fn Session.stepped_off(self) -> Recording {
  var finished = copy @recording
  finished.stop(@clocks.judged)
  finished
}

pub fn Session.step_off(edit self) { @recording.stop(@clocks.judged) }
