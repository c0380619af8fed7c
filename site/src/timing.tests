// "Hold the stair back too", and what it does and doesn't move.
import test_tabs { css, open_blank_tab, open_tab }
import ./beats { every_nth, time_of_beat }
import ./player { Player }

with test_tabs

const box = "Hold the stair back too"

// Beat 3 falls at 1,729.
test "a step reaches the line later by the allowance, but only if the stair is held back" {
  set_time_limit(120s)
  (delay, is_held, due) =
    each((200, true, 1929), (-100, true, 1629), (200, false, 1729), (-100, false, 1729))
  var player = Player.starting("Climb endlessly", delay: delay, is_held: is_held)
  expect [due - 10, due, due + 10].map(time => player.pause_to_see_step_on_line(time))
    == [false, true, false]

  // That last pause was after the beat, so its run-up shows the step again.
  expect player.pause_to_see_step_on_line(due)
}

test "the arches and the figure are held back with the stair" {
  set_time_limit(120s)
  delay = each(200, -100)
  across_figure = List.filled_by(12, i => (628.0 + 2.0 * F64(i), 385.0))
  across_arches = List.filled_by(12, i => (700.0, 450.0 + 6.0 * F64(i)))
  var pictures = List<List<Int>>()
  for (allowed, is_held) in [(0, false), (delay, true), (delay, false)] {
    var player = Player.starting(delay: allowed, is_held: is_held)
    player.tap_on([0.0, 1.0], late: allowed)
    pictures.push(player.pause_to_see_greens(700 + allowed, across_figure + across_arches))
    player.tab.close()

    // Otherwise the next climb would race this one, whose flag would be in the picture.
    open_blank_tab().store(:local, "stair.bests", none)
  }

  expect pictures[1] == pictures[0]
  expect pictures[2][..12] != pictures[0][..12] and pictures[2][12..] != pictures[0][12..]
}

test "the count-in is held back with the stair, in a run-up too" {
  set_time_limit(120s)
  (delay, is_held, behind) = each((200, true, 200), (-100, true, -100), (200, false, 0))
  var player = Player.starting(delay: delay, is_held: is_held)
  for after in ["Tap as each step reaches the line.", "Find the beat, and tap along…"] {
    for (time, advice) in [
      (-640, "Tap on the beat in 2…"),
      (-580, "Tap on the beat in 1…"),
      (-10, "Tap on the beat in 1…"),
      (25, after),
    ] {
      player.glance_at(time + behind)
      expect player.read(".advice") == advice
    }

    player.pause_and_resume_at(1000)
  }
}

test "the ghost's stair is never held back" {
  var player = Player.starting("Watch and listen", delay: 200, is_held: true)
  expect player.pause_to_see_step_on_line(1728)
}

test "taps are judged the same whether or not the stair is held back" {
  set_time_limit(120s)
  var player = Player.starting("Climb endlessly", delay: 200, is_held: each(true, false))
  player.tap_on(every_nth(1, 0, 5), late: 200)
  expect player.read(".score") == "62" and player.read(".combo") == "×1 combo 6"

  // These are at the very edges of their windows, and then just outside one.
  player.tap_on([6.0], late: 70)
  player.tap_on([7.0], late: 330)
  player.pause_and_resume_at(4300)
  player.tap_on([8.0], late: 331)
  player.tap_on([9.0, 11.0, 13.0, 15.0], late: 200)
  expect player.read(".advice") == "Now on every 2nd beat. Your combo carries over."

  // The silence is four beats of that layer later.
  player.wait_until(time_of_beat(23.0) + 200)
  player.step_off()
  expect player.read(".total") == "129 points" and player.read("dd") == "12 | 8 | 1 | 136"
  expect player.tab.count(css(".stumble")) == 2
}

test "the box is clear at first and in older settings, is saved, and is cleared by Reset" {
  tab = open_blank_tab()
  tab.store(:local, "stair.settings", each(none, some(`{"is_muted": true, "delay": 150}`)))
  tab.visit("/")
  tab.click("Timing")
  delay = tab.value("Delay")
  expect not tab.is_checked(box)
    and (delay == "150") == (tab.stored(:local, "stair.settings") is not none)
  tab.click(box)
  tab.reload()
  tab.click("Timing")
  expect tab.is_checked(box) and tab.value("Delay") == delay
  tab.click("Reset")
  expect not tab.is_checked(box) and tab.value("Delay") == "0" and tab.is_disabled("Reset")
}

test "ticking the box in another tab applies as the climb resumes, and to the next one" {
  set_time_limit(120s)
  var player = Player.starting(delay: 200)
  other = open_tab("/")
  other.set_frame_rate(1)
  other.click("Timing")
  other.click(box)
  other.close()
  expect player.pause_to_see_step_on_line(1729)

  expect player.pause_to_see_step_on_line(1929)
  player.step_off()
  player.start("Climb again")
  expect player.pause_to_see_step_on_line(1929)
}
