// What a finished climb adds up to.
import ./layers { Shift }
import ./pulse { doubling_time }
import ./rhythm { opening_pace }
import ./tally { Scored }

// The steps that were taken on one layer. The first flight is the one that no shift began.
pub data Flight { began: Shift?, first_pace: Size, last_pace: Size, steps: Int, points: Int }

pub fn flights(steps: [Scored]) -> List<Flight> {
  // Every step and every point is in one flight.
  claim result.sum(flight => flight.steps) == steps.size
  claim result.sum(flight => flight.points) == steps.sum(scored => scored.points)

  var found = List<Flight>()
  for scored in steps {
    (began, pace) = (scored.step.shift, scored.step.pace)
    if began is none and edit found.last() is some(flight) {
      flight.last_pace = pace
      flight.steps += 1
      flight.points += scored.points
    } else {
      found.push(Flight {
        began,
        first_pace: pace,
        last_pace: pace,
        steps: 1,
        points: scored.points,
      })
    }
  }

  found
}

pub fn top_pace(steps: [Scored]) -> Int { steps.map(scored => scored.step.pace).max() else 0 }

pub fn drops(steps: [Scored]) -> Int {
  steps.count(scored => scored.step.shift is some(:half | :third))
}

// How far the illusion has gone by `time`, in words.
pub fn marvel(time: Int) -> Text {
  doublings = F64(time) / F64(doubling_time)
  if doublings >= 30.0 {
    return "The beat doubled its speed {time / doubling_time} times."
  }

  pace = (opening_pace * doublings.exp2()).round().to_int_clamped()
  "The drum that you set out on had reached {pace.with_commas()} beats a minute."
}
