import test_tabs { open_blank_tab }
import ./beats { every_nth }
import ./player { Player }

with test_tabs

test "each kind of climb keeps its own best, which a worse climb doesn't replace" {
  set_time_limit(120s)
  var player = Player.starting("Climb endlessly")
  player.tap_on([0.0, 1.0, 2.0])
  player.wait_until(15_000)
  expect player.read("h1") == "You lost your footing" and player.read(".record") == "A new best"

  player.start("Climb again")
  player.tap_on([0.0])
  player.step_off()
  expect player.read(".record") == "Best: 30"

  player.tab.reload()
  expect player.read(".best:nth-of-type(2)") == "Best: 30"
  player.start("Sprint for 90 seconds")
  player.tap_on([0.0, 1.0])

  // A climb that's abandoned while it's paused still counts.
  player.tab.press("escape")
  player.tab.reload()
  expect player.read(".best") == "Best: 20 | Best: 30"
}

test "of two climbs at once in two tabs, the better is kept, whichever ends last" {
  set_time_limit(120s)
  var better = Player.starting(), worse = Player.starting()
  better.tap_on([0.0])
  worse.tab.press("space")
  better.tap_on([1.0])
  for player in each([better, worse], [worse, better]) { player.step_off() }
  expect better.read(".total") == "20 points" and worse.read(".total") == "10 points"
  expect better.read(".record") == "A new best" and worse.read(".record") == "Best: 20"
  worse.tab.reload()
  expect worse.read(".best:nth-of-type(1)") == "Best: 20"
  worse.tab.click("Best: 20")
  expect worse.read(".total") == "20 points"
}

// This climb scores 20, and another tab saves its own best partway through.
test "the results give the best of every other climb, unless this one has beaten it" {
  set_time_limit(120s)
  (earlier, meanwhile) = each((10, 10), (10, 15), (10, 30), (20, 20), (30, 40))
  tab = open_blank_tab()
  tab.store(:local, "stair.bests", "\{\"sprint\": {earlier}}")
  var player = Player.starting()
  player.tap_on([0.0])
  tab.store(:local, "stair.bests", "\{\"sprint\": {meanwhile}, \"endless\": 99}")
  player.tap_on([1.0])
  player.step_off()
  expect player.read(".record") == if meanwhile < 20 { "A new best" } else { "Best: {meanwhile}" }
}

test "taps that run late can be allowed for, once" {
  set_time_limit(120s)
  var player = Player.starting()
  player.tap_on(every_nth(1, 0, 11), late: 80)
  player.step_off()
  expect player.read(".offer") == "Your taps ran 80 ms late. Allow for that"
  player.tab.click("Allow for that")
  expect player.read(".offer") == "Your taps ran 80 ms late. That's allowed for now."

  // These would all miss without the allowance.
  player.start("Climb again")
  player.tap_on([0.0, 1.0, 2.0], late: 160)
  expect player.read(".combo") == "×1 combo 3"
}

test "taps that run early can be allowed for, as far as the lowest allowance" {
  set_time_limit(120s)
  var player = Player.starting()
  for (early, shown) in [(50, 50), (130, 80)] {
    player.tap_on(every_nth(1, 0, 11), late: -early)
    player.step_off_at(6000)
    expect player.read(".total") == "133 points"
    expect player.read(".offer") == "Your taps ran {shown} ms early. Allow for that"
    player.tab.click("Allow for that")
    player.start("Climb again")
  }

  player.tap_on(every_nth(1, 0, 11), late: -130)
  player.step_off_at(6000)
  expect player.read(".total, .offer") == "133 points"
  player.tab.click("Back to the title")
  player.tab.click("Timing")
  expect player.tab.value("Delay") == "-100"
}

test "the delay can be set by hand, and reset" {
  tab = open_blank_tab()
  tab.store(:local, "stair.settings", `{"delay": 9999}`)
  tab.visit("/")
  tab.click("Timing")
  expect tab.value("Delay") == "0"
  tab.type("Delay", "150")
  tab.reload()
  tab.click("Timing")
  expect tab.value("Delay") == "150"
  tab.click("Reset")
  expect tab.value("Delay") == "0" and tab.is_disabled("Reset")
}

// People have this in their browsers, so it has to go on being read.
test "the settings are stored side by side in one object" {
  text = `{"is_muted":true,"delay":-100,"holds_stair_back":true}`
  held = Timing { delay: -100, holds_stair_back: true }
  muted = Settings { is_muted: true, timing: format.Flat(held) }
  expect json.encode(muted) == text and json.try_decode<Settings>(text) == muted
}
