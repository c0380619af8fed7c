// The results' offer to change the timing allowance.
import test_tabs { css, open_blank_tab }
import ./beats { every_nth, time_of_beat }
import ./player { Player, save_best }
import ./recording { Recording }
import ./samples { packed }

with test_tabs

fn Player.delay_on_the_title(self) -> Text {
  @tab.click("Back to the title")
  @tab.click("Timing")
  @tab.value("Delay")
}

test "taps that run late can be allowed for, once" {
  set_time_limit(120s)
  var player = Player.starting()
  player.tap_on(every_nth(1, 0, 11), late: 80)
  player.step_off()
  expect player.read(".offer") == "Your taps ran 80 ms late. Allow for that"
  player.tab.click("Allow for that")
  expect player.read(".offer") == "Your taps ran 80 ms late. That's allowed for now."

  // These would all miss without the allowance.
  player.start("Climb again")
  player.tap_on([0.0, 1.0, 2.0], late: 160)
  expect player.read(".combo") == "×1 combo 3"
}

test "taps that run early can be allowed for, as far as the lowest allowance" {
  set_time_limit(120s)
  var player = Player.starting()
  for (early, shown) in [(50, 50), (130, 80)] {
    player.tap_on(every_nth(1, 0, 11), late: -early)
    player.step_off_at(6000)
    expect player.read(".total") == "133 points"
    expect player.read(".offer") == "Your taps ran {shown} ms early. Allow for that"
    player.tab.click("Allow for that")
    player.start("Climb again")
  }

  player.tap_on(every_nth(1, 0, 11), late: -130)
  player.step_off_at(6000)
  expect player.read(".total, .offer") == "133 points"
  expect player.delay_on_the_title() == "-100"
}

test "the timing offer goes by the steps since the allowance changed, and needs 12 of them" {
  set_time_limit(120s)
  (last, end, score, offer) =
    each((40, 16_400, "1,015", "Your taps ran 40 ms late. Allow for that"), (30, 13_300, "606", ""))
  var player = Player.starting("Climb endlessly")
  player.tap_on(every_nth(1, 0, 19), late: 60)
  player.allow_at(9400, 100)
  player.tap_on(every_nth(1, 20, last), late: 140)
  player.step_off_at(end)
  expect player.read(".total b") == score and player.read(".offer") == offer

  player.reload()
  player.tab.click("Best: {score}")
  expect player.read(".offer") == offer
  if offer.is_empty() { return }
  player.tab.click("Allow for that")
  expect player.delay_on_the_title() == "140"
}

test "only resuming with a different allowance starts the timing offer afresh" {
  set_time_limit(120s)
  var player = Player.starting("Climb endlessly")
  tab = player.tab
  player.tap_on([0.0, 1.0], late: -90)
  player.allow_at(800, 100)
  player.tap_on(every_nth(1, 2, 7), late: 160)
  player.open_timing_at(4100)
  tab.type("Delay", "250")
  tab.click("Hold the stair back too")
  tab.type("Delay", "100")
  player.close_timing_and_resume()
  player.tap_on(every_nth(1, 8, 13), late: 160)
  player.open_timing_at(7000)
  tab.type("Delay", "0")
  tab.click("Done")

  // The climb is either ended there, or left paused.
  if each(true, false) {
    tab.click("End the climb")
  } else {
    player.reload()
    tab.click(css(".best button"))
  }

  expect player.read(".offer") == "Your taps ran 60 ms late. Allow for that"
  tab.click("Allow for that")
  expect player.delay_on_the_title() == "160"
}

test "a kept climb's timing offer goes by the allowance that it was played with" {
  set_time_limit(120s)
  var player = Player.starting(delay: 100)
  player.tap_on(every_nth(1, 0, 11), late: 180)
  player.step_off()
  player.tab.store(:local, "stair.settings", none)
  _ = player.reopened("133")
  player.tab.click("Allow for that")
  expect player.delay_on_the_title() == "180"
}

// The first stored form is the one that older pages wrote.
test "a kept climb's timing offer leaves out its earlier steps, if it has that many" {
  set_time_limit(120s)
  var recording = Recording(:endless)
  for i, number in every_nth(1, 0, 19) {
    recording.tap(time_of_beat(number) + if i < 8 { 80 } else { 30 })
  }

  recording.stop(9400)
  (more, offer) = each(
    ("", some("Your taps ran 50 ms late. Allow for that")),
    (`, "earlier_steps": 8`, some("Your taps ran 30 ms late. Allow for that")),
    (`, "earlier_steps": 9`, some("")),
    (`, "earlier_steps": 20`, some("")),
    (`, "earlier_steps": 21`, none),
  )
  tab = open_blank_tab()
  save_best(tab, recording)
  stored = "\{\"climb\": \"{packed(recording)}\", \"delay\": 100{more}}"
  tab.store(:local, "stair.climb.endless", stored)
  tab.visit("/")
  expect tab.count(css(".best button")) == if offer is none { 0 } else { 1 }
  if offer is some(words) {
    tab.click(css(".best button"))
    expect tab.is_visible("You stepped off") and tab.texts(css(".offer")).join("") == words
  }
}

test "a shared climb has no timing offer" {
  set_time_limit(120s)
  var player = Player.starting()
  player.tap_on(every_nth(1, 0, 11), late: 80)
  player.step_off()
  expect player.tab.count(css(".offer")) == 1
  expect Player.opening(player.copy_link(), browser: "friend").tab.count(css(".offer")) == 0
}
