// How a climb stands against its rival, which is another climb that's over.
import ./tally { Scored }

// `latest` is the time of the beat of the player's latest step. Going by that, and not by the
// clock, keeps the lead still between steps.
pub fn lead(score: Int, latest: Int?, rival: [Scored]) -> Int {
  until = latest else return score
  score - rival.sum(scored => if scored.step.time <= until { scored.points } else { 0 })
}

pub fn lead_text(points: Int) -> Text {
  if points == 0 { return "Level" }
  "{if points > 0 { "+" } else { "−" }}{points.abs().with_commas()}"
}

pub fn verdict(score: Int, rival_score: Int) -> Text {
  if score == rival_score { return "A tie" }
  "{if score > rival_score { "Won" } else { "Lost" }} by {(score - rival_score).abs().with_commas()}"
}
