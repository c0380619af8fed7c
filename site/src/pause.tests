import test_tabs { wait }
import ./beats { every_nth }
import ./player { Player }

with test_tabs

test "a pause costs nothing, and the run-up's taps are neither scored nor punished" {
  var player = Player.starting()
  player.tap_on(every_nth(1, 0, 5))
  player.wait_until(3000)
  player.tab.press("escape")
  wait(10s)
  player.tab.press("j")
  expect player.tab.is_visible("Paused") and player.read("[role=timer]") == "1:27"

  player.tab.press("escape")
  player.now = 1000
  player.tap_on([2.0, 2.73, 3.0, 4.0])
  expect player.read(".advice") == "Find the beat, and tap along…"
  player.tap_on([5.0, 6.0, 7.0])
  expect player.read(".score") == "84" and player.read(".combo") == "×1 combo 8"
  expect player.footing() == 6
}

test "pausing again in the run-up doesn't wind the clock further back" {
  var player = Player.starting()
  player.tap_on(every_nth(1, 0, 5))
  player.wait_until(3000)
  for _ in 0..2 {
    player.tab.click("Pause")
    player.tab.click("Resume")
    wait(500ms)
  }

  player.now = 1500
  player.tap_on([6.0])
  expect player.read(".combo") == "×1 combo 7" and player.footing() == 6
}

test "the climb pauses when its tab is hidden" {
  var player = Player.starting()
  player.tap_on([0.0])
  player.tab.hide()
  wait(30s)
  player.tab.show()
  wait(500ms)
  expect player.tab.is_visible("Paused") and player.footing() == 6
}

test "starting over begins the same kind of climb from nothing" {
  var player = Player.starting("Climb endlessly")
  player.tap_on([0.0, 1.0, 1.27])
  player.tab.press("escape")
  player.tab.click("Start over")
  expect player.read(".score") == "0" and player.footing() == 6
  expect player.read("[role=timer]") == "0:00"
  player.now = -2700
  player.tap_on([0.0])
  expect player.read(".score") == "10"
}
