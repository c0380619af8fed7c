import random
import ./beats { every_nth }
import ./climb { Mode }
import ./run_up { RunUp }
import ./samples { ragged, stepped_off }

test "a climb that's played back is the very same climb, however the frames fall" (
  mode: Mode,
  seed: u64,
) {
  (whole, climb) = ragged(mode, seed)
  var dice = random.new(seed), playback = Playback(whole), shown = Recording(mode), now = -2700
  longest_frame = [30, 400, 20_000][dice.below(3)]
  while shown.climb.ending is none {
    now += dice.below(longest_frame)
    playback.play(edit shown, now)
    expect shown.climb.tally.stumbles.all(stumble => stumble.time <= now)
  }

  expect shown.climb == climb
}

// Beat 5 is at 2,809. No frame came to find the silences until the player stepped off.
test "each step and silence comes at its own time" {
  whole = stepped_off(every_nth(1, 0, 5), 20_000)
  var playback = Playback(whole), shown = Recording(:endless)
  for (time, steps, stumbles, is_over) in [
    (2808, 5, 0, false),
    (2809, 6, 0, false),
    (4820, 6, 0, false),
    (4821, 6, 1, false),
    (11_037, 6, 5, false),
    (11_038, 6, 6, true),
  ] {
    playback.play(edit shown, time)
    expect (shown.climb.tally.steps.size, shown.climb.tally.stumbles.size) == (steps, stumbles)
    expect (shown.climb.ending is not none) == is_over
  }
}

// Beat 1 is at 592.
test "a step from a run-up's last moments comes at its own time too" {
  var whole = Recording(:endless), shown = Recording(:endless)
  whole.tap(0)
  RunUp.from_pause(edit whole, 700).screen(edit whole, 592)
  whole.stop(1000)
  var playback = Playback(whole)
  playback.play(edit shown, 591)
  expect shown.moves == whole.moves[..1]
  playback.play(edit shown, 592)
  expect shown.moves == whole.moves[..3]
}
