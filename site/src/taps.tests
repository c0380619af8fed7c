// Helps a test of the rules to tap a climb, and to read it back.
import ./beats { time_of_beat }
import ./climb { Climb, Mode }
import ./layers { Shift }
import ./tally { Fault }

pub fn climb_by(beats: [F64], mode: Mode = :endless) -> Climb {
  var climb = Climb(mode)
  tap_on(edit climb, beats)
  climb
}

pub fn tap_on(edit climb: Climb, beats: [F64]) { tap_at(edit climb, beats.map(time_of_beat)) }

pub fn tap_at(edit climb: Climb, times: [Int]) {
  for time in times { _ = climb.tap(time) }
}

// The score, the combo and the footing.
pub fn figures(climb: Climb) -> (Int, Int, Int) {
  (climb.tally.score, climb.tally.combo, climb.tally.footing)
}

pub fn shifts(climb: Climb) -> List<Shift> {
  climb.tally.steps.filter_map(scored => scored.step.shift)
}

pub fn faults(climb: Climb) -> List<Fault> { climb.tally.stumbles.map(stumble => stumble.fault) }
