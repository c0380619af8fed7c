// Racing a rival, as the page shows it.
import test_tabs { css }
import ./beats { every_nth }
import ./player { Player, save_best }
import ./samples { climb_a, stepped_off }

with test_tabs

fn Player.lead_after(edit self, beats: [F64]) -> Text {
  @tap_on(beats)
  @read(".lead b")
}

test "staying longer than the kept climb builds a lead, and wins" {
  set_time_limit(300s)
  var player = Player.starting("Climb endlessly", kept: climb_a())
  player.tab.set_frame_rate(1)
  expect player.lead_after([]) == "Level" and player.lead_after(every_nth(1, 0, 70)) == "Level"
  expect player.lead_after([71.0]) == "+116" and player.lead_after([72.0]) == "+116"
  expect player.lead_after(every_nth(1, 73, 90)) == "+2,148"
  expect player.lead_after(every_nth(3, 93, 120)) == "+1,578"
  player.step_off_at(31_800)
  expect player.read(".total, .record, .verdict") == "7,354 points | A new best | Won by 1,578"

  // That climb is now the rival.
  player.start("Climb again")
  for number in every_nth(1, 0, 90) + every_nth(3, 93, 120) {
    expect player.lead_after([number]) == "Level"
  }

  player.step_off_at(31_800)
  expect player.read(".record, .verdict") == "Best: 7,354 | A tie"
}

test "a missed beat falls behind, and loses by the whole of the rival's score" {
  set_time_limit(120s)
  var player = Player.starting("Best: 5,776", kept: climb_a())
  expect player.tab.count(css(".verdict")) == 0
  player.start("Race it")
  expect player.lead_after(every_nth(1, 0, 29) + every_nth(1, 31, 40)) == "−233"
  player.step_off_at(16_200)
  expect player.read(".total, .verdict") == "782 points | Lost by 4,994"
}

test "the flag for the rival's drop reaches the line on that beat" {
  set_time_limit(120s)
  var player = Player.starting("Climb endlessly", kept: climb_a())
  player.tap_on(every_nth(2, 0, 74))
  expect [24_524, 24_534, 24_544].map(time => player.pause_to_see_flag_on_line(time))
    == [false, true, false]
}

test "the flag for the rival's end is held back with the stair" {
  set_time_limit(120s)
  (is_held, due) = each((true, 1700), (false, 1500))
  rival = stepped_off([0.0], 1500)
  var player = Player.starting("Climb endlessly", delay: 200, is_held: is_held, kept: rival)
  expect [due - 10, due, due + 10].map(time => player.pause_to_see_flag_on_line(time))
    == [false, true, false]
}

test "the lead goes by the beats, however early the taps and whatever the allowance" {
  set_time_limit(120s)
  var player = Player.starting("Climb endlessly", delay: 200, kept: climb_a())
  player.tap_on([0.0, 1.0], late: 100)
  player.wait_until(2000)
  expect player.read(".score, .lead b") == "20 | Level"
}

test "the rival is the climb that was kept at the start, whatever is kept since" {
  set_time_limit(120s)
  var player = Player.starting("Climb endlessly", kept: stepped_off([0.0], 300))
  expect player.lead_after([0.0, 1.0]) == "+10"
  player.pause_and_resume_at(700)
  if each(true, false) { save_best(player.tab, climb_a()) }
  expect player.lead_after([2.0]) == "+20"
  player.step_off()
  expect player.read(".verdict") == "Won by 20"
}

test "starting over races the climb that it abandons, if that became the best at its pause" {
  set_time_limit(120s)
  var player = Player.starting("Climb endlessly")
  expect player.lead_after(every_nth(1, 0, 5)) == ""
  player.wait_until(3000)
  player.start_over()
  expect player.lead_after([0.0, 1.0]) == "Level"
  player.step_off_at(700)
  expect player.read(".total, .record, .verdict") == "20 points | Best: 62 | Lost by 42"
}

test "there's no race without a kept climb of the same mode" {
  set_time_limit(120s)
  (button, kept) = each(("Climb endlessly", none), ("Sprint for 90 seconds", some(climb_a())))
  var player = Player.starting(button, kept: kept)
  expect player.lead_after([0.0]) == ""
  player.pause_and_resume_at(300)
  expect player.lead_after([1.0]) == ""
  player.step_off()
  expect player.read(".record, .verdict") == "A new best"
}

test "a best with no climb gives no lead" {
  var player = Player.starting("Climb endlessly", kept: climb_a())
  player.tab.store(:local, "stair.bests", `{"sprint":0,"endless":1000}`)
  player.reload()
  player.start("Climb endlessly")
  expect player.lead_after([0.0]) == "" and player.read(".score") == "10"
}

test "neither the ghost nor a replay has a rival" {
  set_time_limit(120s)
  var player = Player.starting("Watch and listen", kept: stepped_off([0.0], 300, mode: :sprint))
  expect player.lead_after([]) == ""
  player.start("Your turn")
  expect player.lead_after([]) == "Level"
  player.step_off()
  player.start("Watch it")
  expect player.lead_after([]) == ""
  player.step_off()
  expect player.read(".verdict") == "Lost by 10"
}
