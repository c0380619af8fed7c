import ./beats { every_nth }
import ./climb { Mode }
import ./samples { climb_a, ragged, stepped_off }

// The lead over climb A after the last of these taps.
fn lead_after(beats: [F64]) -> Text {
  tally = stepped_off(beats, 0).climb.tally
  lead_text(lead(tally.score, tally.steps.last()?.step.time, climb_a().climb.tally.steps))
}

test "the lead counts the rival's points as far as the latest step's beat" {
  expect lead_after([]) == "Level"
  for last in 0..=70 { expect lead_after(every_nth(1, 0, last)) == "Level" }
  expect [71, 72, 90].map(last => lead_after(every_nth(1, 0, last))) == ["+116", "+116", "+2,148"]
  expect lead_after(every_nth(1, 0, 90) + every_nth(3, 93, 120)) == "+1,578"
  expect lead_after(every_nth(1, 0, 29) + every_nth(1, 31, 40)) == "−233"
}

test "a climb is level with itself at every step" (mode: Mode, seed: u64) {
  (_, climb) = ragged(mode, seed)
  var score = 0
  for scored in climb.tally.steps {
    score += scored.points
    expect lead(score, scored.step.time, climb.tally.steps) == 0
  }
}

test "the marks are the rival's shifts and its end" {
  rival = climb_a().climb
  (drop, end) = (Mark { time: 24_534, shift: :half }, Mark { time: 31_800, shift: none })
  expect marks(rival, -5000, 60_000) == [drop, end]
  expect marks(rival, 24_534, 31_800) == [drop] and marks(rival, 24_535, 31_801) == [end]
  expect marks(rival, 0, 24_534).is_empty() and marks(rival, 31_801, 60_000).is_empty()
}

expect [7354, 782, 5776].map(score => verdict(score - 5776))
  == ["Won by 1,578", "Lost by 4,994", "A tie"]
