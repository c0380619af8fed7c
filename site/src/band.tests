import test_tabs
import ./beats { every_nth, time_of_beat }
import ./player { Player }
import ./samples { stepped_off }

type Listener { latency: F64 = 0.0 }

Listener is Speaker {
  fn wake(edit self) {}
  fn latency(edit self) -> F64 { @latency }
  fn play(edit self, _note: Note, _origin: F64) {}
}

fn heard() -> List<Note> { Speaker.play.calls.map(call => call.args.note) }

// The times of the drum that's `slower` times as slow as the opening layer.
fn strikes(slower: F64) -> List<Int> {
  heard()
    .filter(note => note.pitch.is_near(140.0 * (F64(note.time) / 15_000.0).exp2() / slower, 0.01))
    .map(note => note.time)
}

// The rival drops on other beats, and its steps, shift and end make no sound.
test "each layer's drum strikes once on each of its beats, right through a drop"
    with test_tabs, Speaker = Listener {} {
  set_time_limit(120s)
  rival = stepped_off(every_nth(2, 1, 7), 5000, mode: :sprint)
  var player = Player.starting(kept: each(none, some(rival)))
  player.tap_on(every_nth(1, 0, 10) + every_nth(2, 12, 20))
  expect heard().count(note => note.snap == 0.0) == 15 + 3
  expect player.read(".combo") == "×1 combo 16"
  expect strikes(1.0) == every_nth(1, -4, 20).map(time_of_beat)
  expect strikes(2.0) == every_nth(2, -4, 20).map(time_of_beat)
  expect heard().count(note => note.seconds == 1.3) == 3
}

// The chime's pitches, as multiples of the pitch of the drum whose pace is `pace`.
fn chime(pace: F64) -> List<F64> {
  heard().filter(note => note.seconds == 1.3).map(note => (note.pitch / (1.4 * pace)).round_to(6))
}

// Beat 15 is at 142 beats a minute.
test "after a drop on the off-beats, the slower drum falls in with the player"
    with test_tabs, Speaker = Listener {} {
  set_time_limit(120s)
  var player = Player.starting()
  player.tap_on(every_nth(1, 0, 9) + every_nth(2, 11, 21))
  expect player.read(".combo") == "×1 combo 16"
  expect strikes(1.0) == every_nth(1, -4, 21).map(time_of_beat)
  expect strikes(2.0) == (every_nth(2, -4, 14) + every_nth(2, 17, 21)).map(time_of_beat)
  expect chime(71.0) == [6.0, 5.0, 4.0]
}

// The drum on every third beat has faded in by beat 3, and the one on every second isn't kept.
test "after a drop to every third beat, that drum is on the player's beats"
    with test_tabs, Speaker = Listener {} {
  set_time_limit(120s)
  (from, thirds) = each((12, every_nth(3, 3, 27)), (13, every_nth(3, 3, 21) + [25.0, 28.0]))
  var player = Player.starting()
  player.tap_on(every_nth(1, 0, from) + every_nth(3, from + 3, from + 15))
  expect player.read(".combo") == "×1 combo {from + 6}"
  expect strikes(1.0) == every_nth(1, -4, from + 15).map(time_of_beat)
  expect strikes(2.0) == every_nth(2, -4, from + 9).map(time_of_beat)
  expect strikes(3.0) == thirds.map(time_of_beat)
}

// Beat 5.5 is at 115 beats a minute, so the faster layer is at 230.
test "a move up leaves the drums where they were, and its chime rises"
    with test_tabs, Speaker = Listener {} {
  set_time_limit(120s)
  var player = Player.starting()
  player.tap_on(every_nth(1, 0, 4) + halves(9, 16))
  expect player.read(".advice") == "Now on the faster layer. Your combo carries over."
  expect strikes(0.5) == halves(-8, 16).map(time_of_beat)
  expect strikes(1.0) == every_nth(1, -4, 8).map(time_of_beat)
  expect strikes(1.5) == [6.5, 8.0].map(time_of_beat)
  expect chime(230.0) == [2.0, 3.0, 4.0]
}

fn halves(first: Int, last: Int) -> List<F64> { every_nth(1, first, last).map(half => half / 2.0) }

test "the title is silent, and so is a climb that has ended" with test_tabs, Speaker = Listener {} {
  set_time_limit(120s)
  tab = test_tabs.open_tab("/")
  tab.set_frame_rate(2)
  test_tabs.wait(2s)
  expect heard().is_empty() and Speaker.wake.calls.is_empty()
  tab.click("Climb endlessly")
  test_tabs.wait(20s)
  expect Speaker.wake.calls.size == 1
  expect 8500 < (heard().map(note => note.time).max() else 0) < 10_500
}

test "a climb that's watched has its drums and its chime, and opening its results makes no sound"
    with test_tabs, Speaker = Listener {} {
  set_time_limit(120s)
  kept = stepped_off(every_nth(1, 0, 9) + every_nth(2, 11, 21), 60_000)
  var player = Player.starting("Best: {kept.climb.tally.score}", delay: 200, kept: kept)
  expect heard().is_empty() and player.read("h1") == "You lost your footing"
  player.start("Watch it")
  player.wait_until(time_of_beat(21.0))
  expect strikes(1.0) == every_nth(1, -4, 21).map(time_of_beat)
  expect strikes(2.0) == (every_nth(2, -4, 14) + every_nth(2, 17, 21)).map(time_of_beat)
  expect chime(71.0) == [6.0, 5.0, 4.0]
}

test "a pause stops the drums, and the run-up plays them again, whatever the allowance"
    with test_tabs, Speaker = Listener {} {
  set_time_limit(120s)
  (delay, is_held) = each((0, false), (300, false), (300, true))
  var player = Player.starting(delay: delay, is_held: is_held)
  player.tap_on(every_nth(1, 0, 4), late: delay)
  player.tab.press("escape")
  before = heard().size
  test_tabs.wait(3s)
  expect heard().size == before
  player.tab.click("Resume")
  test_tabs.wait(1500ms)
  expect strikes(1.0) == (every_nth(1, -4, 4) + every_nth(1, 1, 3)).map(time_of_beat)
}

test "the sound can be turned off in mid-climb, and stays off after a reload"
    with test_tabs, Speaker = Listener {} {
  set_time_limit(120s)
  var player = Player.starting()
  player.tap_on([0.0])
  player.wait_until(time_of_beat(0.5))
  player.tab.click("Turn the sound off")
  before = heard().size
  player.tap_on([1.0, 2.0])
  expect before > 0 and heard().size == before
  expect player.read(".combo") == "×1 combo 3"
  player.tab.reload()
  expect player.tab.is_visible("Turn the sound on")
}

test "slow headphones are given the drums that much sooner"
    with test_tabs, Speaker = Listener { latency: 300.0 } {
  set_time_limit(120s)
  var player = Player.starting()
  player.wait_until(time_of_beat(2.0) - 350)
  expect strikes(1.0).last() == time_of_beat(2.0)
}
