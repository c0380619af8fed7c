// Each tap is given in half beats. The answer has a letter for each: a dot if it held, x for a
// slip, and the first letter of a shift.
fn readings(half_beats: [Int], open: [Shift] = Shift.all) -> Text {
  var trail = Trail(), letters = ""
  for half_beat in half_beats {
    letters.add(match trail.follow(half_beat * 108, Ladder {}, open) {
      :held => "."
      :slipped => "x"
      :shifted(shift) => shift.name.first_bytes(1)
    })
  }

  letters
}

test "the fourth evenly spaced tap makes the shift" {
  expect readings([0, 2, 4, 8, 12, 16]) == ".....h"
  expect readings([0, 2, 8, 14, 20]) == "....t"
  expect readings([0, 2, 3, 4, 5]) == "....u"
}

test "an attempt that's given up is one slip" {
  expect readings([0, 2, 6, 8, 10]) == "...x."
  expect readings([0, 2, 6, 10, 12, 14]) == "....x."
  expect readings([0, 2, 3, 4, 6, 8]) == "....x."
}

test "a change of mind is a slip, and its taps count toward the new shift" {
  expect readings([0, 4, 10, 16, 22]) == "..x.t"
}

test "a spacing that's no open layer's is a slip every time" {
  expect readings([0, 8, 16, 24]) == ".xxx"
  expect readings([0, 6, 12, 18], open: [:half]) == ".xxx"
}

test "an attempt shows how far it has got" {
  var trail = Trail.from(0)
  expect trail.attempt(Ladder {}) is none
  _ = trail.follow(648, Ladder {}, Shift.all)
  expect trail.attempt(Ladder {}) == Attempt { shift: :third, taps: 2, last_tick: 648 }
}

test "a beat of the faster layer alone has to come straight after a step" {
  expect Trail.from(216).admits(324, Ladder {})
  expect not Trail.from(216).admits(540, Ladder {})
  expect not Trail().admits(324, Ladder {}) and Trail().admits(432, Ladder {})
}
