// Timing's two settings, on the page. offer.tests has the results' offer to change the allowance.
import test_tabs { css, open_blank_tab, open_tab, wait }
import ./beats { every_nth, time_of_beat }
import ./player { Player }
import ./samples { beats_of_a, climb_a, link_to }

with test_tabs

const box = "Hold the stair back too"

// The controls

test "the delay can be set by hand, and reset" {
  tab = open_blank_tab()
  tab.store(:local, "stair.settings", `{"delay": 9999}`)
  tab.visit("/")
  tab.click("Timing")
  expect tab.value("Delay") == "0"
  tab.type("Delay", "150")
  tab.reload()
  tab.click("Timing")
  expect tab.value("Delay") == "150"
  tab.click("Reset")
  expect tab.value("Delay") == "0" and tab.is_disabled("Reset")
}

test "the box is clear at first and in older settings, is saved, and is cleared by Reset" {
  tab = open_blank_tab()
  tab.store(:local, "stair.settings", each(none, some(`{"is_muted": true, "delay": 150}`)))
  tab.visit("/")
  tab.click("Timing")
  delay = tab.value("Delay")
  expect not tab.is_checked(box)
    and (delay == "150") == (tab.stored(:local, "stair.settings") is not none)
  tab.click(box)
  tab.reload()
  tab.click("Timing")
  expect tab.is_checked(box) and tab.value("Delay") == delay
  tab.click("Reset")
  expect not tab.is_checked(box) and tab.value("Delay") == "0" and tab.is_disabled("Reset")
}

// Holding the stair back

// Beat 3 falls at 1,729.
test "a step reaches the line later by the allowance, but only if the stair is held back" {
  set_time_limit(120s)
  (delay, is_held, due) =
    each((200, true, 1929), (-100, true, 1629), (200, false, 1729), (-100, false, 1729))
  var player = Player.starting("Climb endlessly", delay: delay, is_held: is_held)
  expect [due - 10, due, due + 10].map(time => player.pause_to_see_step_on_line(time))
    == [false, true, false]

  // That last pause was after the beat, so its run-up shows the step again.
  expect player.pause_to_see_step_on_line(due)
}

test "the arches and the figure are held back with the stair" {
  set_time_limit(120s)
  delay = each(200, -100)
  across_figure = List.filled_by(12, i => (628.0 + 2.0 * F64(i), 385.0))
  across_arches = List.filled_by(12, i => (700.0, 450.0 + 6.0 * F64(i)))
  var pictures = List<List<Int>>()
  for (allowed, is_held) in [(0, false), (delay, true), (delay, false)] {
    var player = Player.starting(delay: allowed, is_held: is_held)
    player.tap_on([0.0, 1.0], late: allowed)
    pictures.push(player.pause_to_see_greens(700 + allowed, across_figure + across_arches))
    player.tab.close()

    // Otherwise the next climb would race this one, whose flag would be in the picture.
    open_blank_tab().store(:local, "stair.bests", none)
  }

  expect pictures[1] == pictures[0]
  expect pictures[2][..12] != pictures[0][..12] and pictures[2][12..] != pictures[0][12..]
}

test "the count-in is held back with the stair, in a run-up too" {
  set_time_limit(120s)
  (delay, is_held, behind) = each((200, true, 200), (-100, true, -100), (200, false, 0))
  var player = Player.starting(delay: delay, is_held: is_held)
  for after in ["Tap as each step reaches the line.", "Find the beat, and tap along…"] {
    for (time, advice) in [
      (-640, "Tap on the beat in 2…"),
      (-580, "Tap on the beat in 1…"),
      (-10, "Tap on the beat in 1…"),
      (25, after),
    ] {
      player.glance_at(time + behind)
      expect player.read(".advice") == advice
    }

    player.pause_and_resume_at(1000)
  }
}

test "the ghost's stair is never held back" {
  var player = Player.starting("Watch and listen", delay: 200, is_held: true)
  expect player.pause_to_see_step_on_line(1728)
}

test "taps are judged the same whether or not the stair is held back" {
  set_time_limit(120s)
  var player = Player.starting("Climb endlessly", delay: 200, is_held: each(true, false))
  player.tap_on(every_nth(1, 0, 5), late: 200)
  expect player.read(".score") == "62" and player.read(".combo") == "×1 combo 6"

  // These are at the very edges of their windows, and then just outside one.
  player.tap_on([6.0], late: 70)
  player.tap_on([7.0], late: 330)
  player.pause_and_resume_at(4300)
  player.tap_on([8.0], late: 331)
  player.tap_on([9.0, 11.0, 13.0, 15.0], late: 200)
  expect player.read(".advice") == "Now on every 2nd beat. Your combo carries over."

  // The silence is four beats of that layer later.
  player.wait_until(time_of_beat(23.0) + 200)
  player.step_off()
  expect player.read(".total") == "129 points" and player.read("dd") == "12 | 8 | 1 | 136"
  expect player.tab.count(css(".stumble")) == 2
}

test "ticking the box in another tab applies as the climb resumes, and to the next one" {
  set_time_limit(120s)
  var player = Player.starting(delay: 200)
  other = open_tab("/")
  other.set_frame_rate(1)
  other.click("Timing")
  other.click(box)
  other.close()
  expect player.pause_to_see_step_on_line(1729)

  expect player.pause_to_see_step_on_line(1929)
  player.step_off()
  player.start("Climb again")
  expect player.pause_to_see_step_on_line(1929)
}

// Changing Timing in a pause

fn Player.expect_41_clean_steps(self) {
  expect @read(".total, .record, .offer") == "1,015 points | A new best"
  expect @read("dd") == "41 | 41 | 0 | 211" and @tab.count(css(".stumble")) == 0
}

test "an allowance that's set in a pause applies to that climb, and is saved" {
  set_time_limit(120s)
  var player = Player.starting("Climb endlessly")
  player.tap_on(every_nth(1, 0, 5))
  player.open_timing_at(3000)
  expect player.tab.is_visible("Allow for a delay of 0 ms") and player.tab.value("Delay") == "0"
  player.tab.type("Delay", "200")
  player.close_timing_and_resume()
  player.tap_on(every_nth(1, 6, 40), late: 200)
  player.step_off_at(16_400)
  player.expect_41_clean_steps()

  player.reload()
  player.tab.click("Timing")
  expect player.tab.value("Delay") == "200"
}

test "Reset in a pause takes away the allowance, and lets the stair catch up" {
  set_time_limit(120s)
  var player = Player.starting("Climb endlessly", delay: 200, is_held: true)
  player.tap_on(every_nth(1, 0, 5), late: 200)
  player.open_timing_at(3100)
  player.tab.click("Reset")
  player.close_timing_and_resume()
  expect [3320, 3330, 3340].map(time => player.pause_to_see_step_on_line(time))
    == [false, true, false]
  player.tap_on(every_nth(1, 6, 40))
  player.step_off_at(16_200)
  player.expect_41_clean_steps()
}

// Beat 3 falls at 1,729.
test "the stair is held back from the start of the run-up" {
  set_time_limit(120s)
  var player = Player.starting("Climb endlessly", delay: 200)
  player.tap_on([0.0], late: 200)
  player.open_timing_at(2400)
  player.tab.click(box)
  player.close_timing_and_resume()
  expect player.pause_to_see_step_on_line(1929)
}

// Beat 6 falls at 3,330, so with 300 allowed it isn't due by the pause. Beat 5.27 is on no layer's
// beat.
test "a lower allowance loses no beat, and doesn't cut the run-up short" {
  set_time_limit(120s)
  var player = Player.starting("Climb endlessly", delay: 300)
  player.tap_on(every_nth(1, 0, 5), late: 300)
  player.allow_at(3450, -100)
  player.tap_on([4.0, 5.0, 5.27, 6.0, 7.0], late: -100)
  expect player.read(".combo") == "×1 combo 8" and player.footing() == 6
}

// After beat 1, the wait becomes a silence at 2,809, which is 3,109 with 300 allowed.
test "a lower allowance brings no silence forward to a pause in the run-up" {
  set_time_limit(120s)
  var player = Player.starting("Climb endlessly", delay: 300)
  player.tap_on([0.0, 1.0], late: 300)
  player.allow_at(3050, -100)
  player.step_off_at(1500)
  expect player.read(".total") == "20 points" and player.tab.count(css(".stumble")) == 0
}

test "a player who taps every beat after lowering the allowance stays on their layer" {
  set_time_limit(300s)
  var player = Player.starting("Climb endlessly", delay: 300)
  tab = player.tab
  tab.set_frame_rate(1)
  player.tap_on(every_nth(1, 0, 130), late: 300)
  player.allow_at(33_714, 0)
  player.tap_along(every_nth(1, 0, 149))
  player.step_off()
  figures = ("18,879", "149", 0, 0)
  expect player.figures() == figures

  // So do the kept climb, its link and its replay.
  player.reload()
  tab.click("Best: 18,879")
  expect player.figures() == figures
  tab.visit(player.copy_link())
  expect player.read("h1") == "A shared climb" and player.figures() == figures
  tab.set_frame_rate(1)
  player.start("Watch it")
  player.glance_at(35_600)
  expect player.read(".score, .combo") == "18,879 | ×5 combo 149"
  expect tab.count(css(".landing, .stumble")) == 0
}

test "after lowering the allowance, a stray tap just past the run-up is a stumble, and no shift" {
  set_time_limit(300s)
  var player = Player.starting("Climb endlessly", delay: 300)
  player.tab.set_frame_rate(1)
  player.tap_on(every_nth(1, 0, 185), late: 300)
  player.allow_at(39_628, -100)
  player.tap_along(every_nth(1, 0, 185), late: -100)
  player.tap_on([186.0], late: -55)
  player.tap_on(every_nth(1, 187, 208), late: -100)
  player.step_off()
  expect player.figures() == ("30,738", "208", 0, 1)
}

const find_the_beat = "Find the beat, and tap along…"

// Whether the page tells of a run-up at `time`, and then the combo and the footing.
fn Player.state_at(edit self, time: Int) -> Text {
  @glance_at(time)
  "{@read(".advice") == find_the_beat} | {@read(".combo")} | {@footing()}"
}

test "the run-up ends 287 ms before the silence, whether or not the allowance is lowered" {
  set_time_limit(300s)
  delay = each(0, 300)
  var player = Player.starting("Climb endlessly", delay: 300)
  player.tab.set_frame_rate(1)
  player.tap_on(every_nth(1, 0, 160), late: 300)
  player.allow_at(37_089, delay)
  expect player.now == 34_789 + delay and player.read(".advice") == find_the_beat
  expect player.state_at(36_786 + delay) == "true | ×5 combo 161 | 6"
  expect player.state_at(36_792 + delay) == "false | ×5 combo 161 | 6"
  expect player.state_at(37_073 + delay) == "false | ×5 combo 161 | 6"
  expect player.state_at(37_079 + delay) == "false | ×1 combo 0 | 5"
}

test "a player who starts to tap as the run-up ends has missed no beat, whatever the allowance" {
  set_time_limit(300s)
  (before, last, paused_at, after, end, next_last, figures) = each(
    (300, 60, 21_700, -100, 21_300, 70, ("3,562", "71", 0, 0)),
    (0, 5, 3000, 200, 3200, 40, ("1,015", "41", 0, 0)),
  )
  var player = Player.starting("Climb endlessly", delay: before)
  player.tab.set_frame_rate(1)
  player.tap_on(every_nth(1, 0, last), late: before)
  player.allow_at(paused_at, after)
  expect player.now == end - 2000
  expect player.state_at(end - 3).starts_with("true")
    and player.state_at(end + 3).starts_with("false")
  player.tap_on(every_nth(1, last + 1, next_last), late: after)
  player.step_off()
  expect player.figures() == figures
}

test "after a lower allowance, the timer waits for the drums to pass where they had got" {
  set_time_limit(300s)
  var player = Player.starting("Climb endlessly", delay: 300)
  player.tab.set_frame_rate(1)
  player.tap_on(every_nth(1, 0, 62), late: 300)
  player.allow_at(22_100, -100)
  expect player.now == 19_700
  for time in [19_703, 20_700, 21_697, 21_703] {
    expect player.state_at(time).starts_with("{time < 21_700}")
    expect player.read("[role=timer]") == "0:22"
  }

  player.tap_on(every_nth(1, 63, 68), late: -100)
  for (time, timer) in [(22_997, "0:22"), (23_003, "0:23")] {
    player.glance_at(time)
    expect player.read("[role=timer]") == timer
  }

  player.tap_on([69.0, 70.0], late: -100)
  expect player.read(".score, .combo") == "3,562 | ×4 combo 71"
}

test "however long Timing is open, each way out of it goes back to the pause" {
  set_time_limit(120s)
  var player = Player.starting("Climb endlessly")
  tab = player.tab
  player.tap_on(every_nth(1, 0, 5))
  player.open_timing_at(3000)
  wait(10s)
  for way in ["escape", "done", "click outside", "touch outside", "held escape", "escape"] {
    if not tab.is_visible("Done") { tab.click("Timing") }
    match way {
      "escape" => tab.press("escape")
      "done" => tab.click("Done")
      "click outside" => {
        tab.point_at(css("dialog.timing"), -50.0, -50.0)
        tab.pointer_down()
        tab.pointer_up()
      }
      "touch outside" => {
        tab.finger_down(css("dialog.timing"), -50.0, -50.0)
        tab.finger_up()
      }
      else => {
        tab.key_down("escape")
        for _ in 0..3 { tab.key_repeat("escape") }
        tab.key_up("escape")
      }
    }

    wait(100ms)
    expect tab.is_visible("Paused") and not tab.is_visible("Done") and tab.is_focused("Timing")
    expect player.read(".score") == "62" and player.footing() == 6
  }

  player.resume()
  expect not tab.is_visible("Paused")
  player.tap_on([6.0])
  expect player.read(".combo") == "×1 combo 7"
}

test "the keys work in a pause's Timing, even held down, and take no step" {
  set_time_limit(120s)
  var player = Player.starting("Climb endlessly")
  tab = player.tab
  player.pause_at(0)
  for key in ["tab", "tab", "tab", "enter"] { tab.press(key) }
  tab.key_down("right")
  for _ in 0..4 { tab.key_repeat("right") }
  tab.key_up("right")
  expect tab.value("Delay") == "5" and player.read(".score") == "0"
}

test "Start over has the new allowance, and neither a replay nor the ghost has any Timing" {
  set_time_limit(120s)
  var player = Player.starting("Climb endlessly")
  tab = player.tab
  player.open_timing_at(-2000)
  tab.type("Delay", "200")
  tab.click(box)
  tab.click("Done")
  expect player.read("dialog button") == "Resume | Start over | End the climb | Timing"
  player.start("Start over")
  player.tap_on(every_nth(1, 0, 5), late: 200)
  expect player.read(".score") == "62" and player.footing() == 6
  player.step_off()
  expect tab.count(css(".stumble")) == 0

  // Resuming gives them no allowance either.
  for (button, due) in [("Watch it", 1729), ("Watch and listen", 1728)] {
    player.start(button)
    player.pause_at(0)
    expect player.read("dialog button") == "Resume | Start over | End the climb"
    player.resume()
    expect player.pause_to_see_step_on_line(due)
    player.step_off()
    tab.click("Back to the title")
  }
}

// The drop's beat falls at 24,534. Each look is a pause, which would call the drop off, so the
// moment before it is seen in a run-up.
test "a link's rival is kept through a change of Timing, and its flags are held back" {
  set_time_limit(300s)
  var player = Player.opening(link_to(climb_a()))
  player.start("Race it")
  player.open_timing_at(-2000)
  player.tab.type("Delay", "150")
  player.tab.click(box)
  player.close_timing_and_resume()
  player.tab.set_frame_rate(1)
  for number in beats_of_a() {
    if number == 78.0 {
      player.tab.set_frame_rate(4)
      expect [24_684, 24_694, 24_674].map(time => player.pause_to_see_flag_on_line(time))
        == [true, false, false]
      player.tab.set_frame_rate(1)
    }

    player.tap_on([number], late: 150)
    expect player.read(".lead b") == "Level"
  }

  player.step_off_at(31_950)
  expect player.read(".total, .verdict") == "5,776 points | A tie"
}
