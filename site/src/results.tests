import test_tabs { css, role, wait }
import ./beats { every_nth }
import ./player { Player }

with test_tabs

test "the results add up the climb, and the spiral has every step, shift and stumble" {
  set_time_limit(120s)
  var player = Player.starting("Climb endlessly")
  tab = player.tab

  // Each beat adds 2.77 to the opening layer's pace, so beat 12 is at 133, and beat 21 at 158.
  player.tap_on([0.0, 1.0, 1.27] + every_nth(1, 2, 12) + every_nth(3, 15, 27))
  expect tab.count(css(".progress .tile")) == 18
  player.step_off()
  expect player.read("h1") == "You stepped off" and player.read(".kicker") == "Endless · 0:12"
  expect player.read(".total") == "190 points"
  expect player.read("dd") == "18 | 16 | 1 | 150"
  expect tab.texts(css("tbody tr:has(td + td)"))
    == ["Opening 100 → 150 15 175", "Every 3rd 53 → 58 3 15"]
  expect player.read(".aside") == "The drum that you set out on had reached 175 beats a minute."

  expect tab.count(css(".tile")) == 18 and tab.count(css(".stumble")) == 1
  expect player.read(".landing") == "3"

  // The first step is cool and lasts three quarters of 600 ms, which is 10.8° at a radius of 26.6.
  first = css(".track + .tile")
  expect tab.attribute(first, "d") == "M0 -26A26.6 26.6 0 0 1 4.98 -26.13"
  expect tab.attribute(first, "stroke") == "rgb(58 205 180)"

  // Beat 21 is 9,930 ms in, which is 238.32° round at a radius of 39.24.
  expect tab.attribute(css(".landing"), "transform") == "translate(-33.39 20.61)"
}

test "each kind of shift has its own disc on the spiral, and begins a flight" {
  set_time_limit(120s)
  var player = Player.starting("Climb endlessly")
  player.tab.set_frame_rate(1)
  player.tap_on(every_nth(1, 0, 30) + every_nth(3, 33, 66) + every_nth(6, 72, 96))
  player.tap_on(every_nth(3, 99, 108) + every_nth(1, 109, 112))
  player.step_off_at(30_700)
  expect player.figures() == ("1,407", "56", 4, 0) and player.tab.texts(css("dd"))[2] == "2"
  expect player.read(".landing") == "3 | 2 | ↑ | ↑"
  expect player.tab.texts(css("tbody tr:has(td + td)")) == [
    "Opening 100 → 200 33 684",
    "Every 3rd 69 → 105 12 240",
    "Every 2nd 55 → 64 5 84",
    "Up a layer 130 → 135 4 156",
    "Up a layer 408 → 411 2 243",
  ]
}

test "a player who falls while still tapping sees the results, and can climb again" {
  set_time_limit(120s)
  var player = Player.starting()
  player.wait_until(11_000)
  player.tab.press("space")
  player.tab.press("space")
  expect player.read("h1") == "You lost your footing" and player.read(".total") == "0 points"
  expect player.tab.has_text(css(".aside"), "You took no steps.")
  expect player.tab.count(css(".stumble")) == 6

  player.start("Climb again")
  player.tap_on([0.0])
  expect player.read(".score") == "10" and player.read("[role=timer]") == "1:30"
}

test "ending a climb in its count-in leads back to the title" {
  player = Player.starting()
  player.tab.click("Pause")
  player.choose("End the climb")
  expect player.read(".kicker") == "Sprint · 0:00"
  player.tab.click("Back to the title")
  wait(1s)
  expect player.tab.is_visible(role(:button, "Climb endlessly"))
}
