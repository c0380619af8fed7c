import ./beats { time_of_beat }
import ./ghost
import ./recording { Recording }

const camera = Camera { x: 500.0, y: 400.0, radius: 300.0, now: 20_000 }

test "the present is at the front, and the future rises to the right" {
  expect camera.project(20_000, 20_000, 1.0) == Point { x: 500.0, y: 400.0, scale: 1.0 }
  soon = camera.project(20_500, 20_500, 1.0)
  expect soon.x > 600.0 and soon.y < 400.0
  expect camera.project(19_500, 19_500, 1.0).x < 400.0
  expect camera.is_in_front(21_800) and not camera.is_in_front(22_000)
}

test "the stair has a solid step for each tap, and an outline for each beat that's left" {
  var climb = Climb(:sprint)
  for number in [0.0, 1.0] { _ = climb.tap(time_of_beat(number) + 40) }
  shown = slabs(climb, 700).filter(slab => slab.from >= 0)
  expect shown[..4].map(slab => (slab.from, slab.kind))
    == [(0, :taken), (592, :taken), (1168, :untaken), (1729, :untaken)]
  expect shown[0].until == 592
  expect shown.last()?.from == time_of_beat(21.0)
}

test "the stair dissolves where its layer fades away" {
  shown = slabs(Climb(:endless), 36_000)
  expect shown.filter(slab => slab.from >= 42_720).all(slab => slab.opacity == 0.0)
  expect shown.filter(slab => 36_000 <= slab.from < 37_000).all(slab => slab.opacity > 0.4)
}

test "a sprint's stair stops at its summit" {
  var recording = Recording(:sprint)
  ghost.play(edit recording, 88_000)
  shown = slabs(recording.climb, 88_000)
  expect shown.filter(slab => slab.from >= 90_000).map(slab => (slab.from, slab.kind))
    == [(90_000, :summit)]
  expect slabs(Climb(:sprint), 0).all(slab => slab.kind != :summit)
}
