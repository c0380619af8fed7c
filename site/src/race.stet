// How a climb stands against its rival, which is another climb that's over.
import ./climb { Climb }
import ./layers { Shift }
import ./tally { Scored }

// style.css has a color for each of these.
pub type Standing = ahead | behind | level

// The beat on which the rival made a shift, or with no shift, the time that it ended.
pub data Mark { time: Int, shift: Shift? }

// `latest` is the time of the beat of the player's latest step. Going by that, and not by the
// clock, keeps the lead still between steps.
pub fn lead(score: Int, latest: Int?, rival: [Scored]) -> Int {
  until = latest else return score
  score - rival.sum(scored => if scored.step.time <= until { scored.points } else { 0 })
}

// `margin` is the player's points less the rival's.
pub fn standing(margin: Int) -> Standing {
  if margin > 0 { :ahead } else if margin < 0 { :behind } else { :level }
}

pub fn lead_text(margin: Int) -> Text {
  match standing(margin) {
    :ahead => "+{margin.with_commas()}"
    :behind => "−{margin.abs().with_commas()}"
    :level => "Level"
  }
}

pub fn verdict(margin: Int) -> Text {
  match standing(margin) {
    :ahead => "Won by {margin.with_commas()}"
    :behind => "Lost by {margin.abs().with_commas()}"
    :level => "A tie"
  }
}

// The rival's marks from `from` up to, but not including, `until`.
pub fn marks(rival: Climb, from: Int, until: Int) -> List<Mark> {
  steps = rival.tally.steps
  var found = List<Mark>()
  for scored in steps[steps.partition_point(earlier => earlier.step.time < from)..] {
    (time, shift) = (scored.step.time, scored.step.shift)
    if time >= until { break }
    if shift is not none { found.push(Mark { time, shift }) }
  }

  if rival.ending is some(ending) and from <= ending.time < until {
    found.push(Mark { time: ending.time, shift: none })
  }

  found
}
