fn strides(ladder: Ladder) -> List<Int> { Layer.all.map(layer => ladder.stride(layer)) }

expect strides(Ladder {}) == [27, 54, 108, 216, 432, 648]

test "the layers that were left stay above the player, in order" {
  ladder = Ladder {}.after(:third).after(:half)
  expect strides(ladder) == [18, 36, 108, 216, 432, 648]
  expect strides(ladder.after(:up)) == [18, 36, 72, 216, 432, 648]
}
