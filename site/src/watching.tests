// "Watch it".
import test_tabs { css }
import ./beats { every_nth }
import ./player { Player }
import ./samples { climb_a, stepped_off }

with test_tabs

test "watching shows this climb with its stumble, and leaves the kept one as it is" {
  set_time_limit(120s)
  var player = Player.starting("Climb endlessly", kept: climb_a())
  player.tap_on(every_nth(1, 0, 29) + every_nth(1, 31, 40))
  player.step_off_at(16_200)
  (results, kept) = (player.tab.screen(), player.tab.stored(:local, "stair.climb.endless"))
  expect player.read(".total") == "782 points"

  player.start("Watch it")
  player.glance_at(13_743)
  expect player.read(".combo") == "×2 combo 31" and player.footing() == 6
  player.glance_at(13_765)
  expect player.read(".advice") == "You broke your stride." and player.footing() == 5
  player.wait_until(16_300)
  expect player.read(".score") == "782" and player.read("[role=timer]") == "0:16"
  player.wait_until(18_000)
  expect player.tab.screen() == results
  expect player.tab.stored(:local, "stair.climb.endless") == kept
}

test "a climb is watched without its pause or any allowance, and taps do nothing" {
  set_time_limit(120s)
  var player = Player.starting("Climb endlessly", delay: 200, is_held: true)
  player.tap_on(every_nth(1, 0, 5), late: 200)
  player.pause_and_resume_at(3200)
  player.wait_until(13_000)
  player.tab.click("Back to the title")
  player.tab.click("Best: 62")
  results = player.tab.screen()

  player.start("Watch it")
  expect player.pause_to_see_step_on_line(1729)
  player.tap_on([5.27, 6.0, 7.0])
  player.tab.click(css(".hud"))
  player.glance_at(4820)
  expect player.read(".combo") == "×1 combo 6" and player.footing() == 6
  player.glance_at(4842)
  expect player.read(".advice") == "Keep tapping!" and player.footing() == 5
  player.wait_until(13_000)
  expect player.tab.screen() == results and player.read(".kicker") == "Endless · 0:11"
}

test "pausing a move up that's being watched doesn't call it off" {
  set_time_limit(120s)
  var player = Player.starting("Best: 50", kept: stepped_off([0.0, 0.5, 1.0, 1.5], 1000))
  player.start("Watch it")
  player.pause_and_resume_at(400)
  player.glance_at(950)
  expect player.read(".score") == "50" and player.read(".landing") == "↑"
}

test "ending the watching early returns to the whole climb's results, as they were" {
  set_time_limit(120s)
  var player = Player.starting()
  player.tap_on(every_nth(1, 0, 11), late: 80)
  player.step_off()
  results = player.tab.screen()
  expect player.read(".record") == "A new best" and player.tab.is_visible("Allow for that")

  player.start("Watch it")
  player.wait_until(1000)
  player.tab.click("Back to the results")
  expect player.tab.screen() == results

  // Starting over watches it again, and makes no new climb.
  player.start("Watch it")
  player.wait_until(1000)
  player.start_over()
  expect player.read(".score") == "0"
  player.wait_until(1000)
  expect player.read(".score") == "20"
  player.step_off()
  expect player.tab.screen() == results
}

test "the ghost's climb can't be watched again" {
  player = Player.starting("Watch and listen")
  player.step_off()
  expect player.read(".results .row button") == "Your turn | Back to the title"
}
