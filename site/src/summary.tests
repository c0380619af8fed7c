import ./tally { Step }

fn scored(pace: Size, points: Int, shift: Shift? = none) -> Scored {
  Scored { step: Step { time: 0, pace, shift }, points }
}

const climbed = [
  scored(100, 10),
  scored(390, 39),
  scored(130, 26, shift: :third),
  scored(140, 28),
  scored(150, 30),
  scored(310, 62, shift: :up),
]

test "each shift begins a flight" {
  expect flights(climbed) == [
    Flight { began: none, first_pace: 100, last_pace: 390, steps: 2, points: 49 },
    Flight { began: :third, first_pace: 130, last_pace: 150, steps: 3, points: 84 },
    Flight { began: :up, first_pace: 310, last_pace: 310, steps: 1, points: 62 },
  ]
}

expect top_pace(climbed) == 390 and drops(climbed) == 1
expect top_pace([]) == 0 and flights([]).is_empty()
expect marvel(90_000) == "The drum that you set out on had reached 6,400 beats a minute."
expect marvel(3_600_000) == "The beat doubled its speed 240 times."
