import test_tabs { BrowserTab, css, wait }
import ./beats { every_nth, time_of_beat }
import ./player { Player, paused_with_62_points }

with test_tabs

test "a pause costs nothing, and the run-up's taps are neither scored nor punished" {
  set_time_limit(120s)
  var player = Player.starting()
  player.tap_on(every_nth(1, 0, 5))
  player.pause_at(3000)
  wait(10s)
  player.tab.press("j")
  expect player.tab.is_visible("Paused") and player.read("[role=timer]") == "1:27"

  player.resume()
  player.tap_on([2.0, 2.73, 3.0, 4.0])
  expect player.read(".advice") == "Find the beat, and tap along…"
  player.tap_on([5.0, 6.0, 7.0])
  expect player.read(".score") == "84" and player.read(".combo") == "×1 combo 8"
  expect player.footing() == 6
}

test "pausing again in the run-up doesn't wind the clock further back" {
  var player = Player.starting()
  player.tap_on(every_nth(1, 0, 5))
  player.wait_until(3000)
  for _ in 0..2 {
    player.tab.click("Pause")
    player.resume_by_button()
    player.wait_until(1500)
  }

  player.tap_on([6.0])
  expect player.read(".combo") == "×1 combo 7" and player.footing() == 6
}

test "a pause in the count-in starts it again, and the faster layer is ignored until a step" {
  set_time_limit(120s)
  is_paused = each(true, false)
  var player = Player.starting("Climb endlessly")
  if is_paused {
    player.pause_and_resume_at(-1000)
    expect player.read(".advice") == "Tap on the beat in 5…"
  }

  player.tap_on([0.5, 1.0])
  player.step_off_at(700)
  expect player.figures() == ("10", "1", 0, if is_paused { 0 } else { 1 })
  expect (player.copy_link() == "/#Abs-wGPmBrtbnIg") == is_paused
}

test "the climb pauses when its tab is hidden" {
  var player = Player.starting()
  player.tap_on([0.0])
  player.tab.hide()
  wait(30s)
  player.tab.show()
  wait(500ms)
  expect player.tab.is_visible("Paused") and player.footing() == 6
}

test "starting over begins the same kind of climb from nothing" {
  var player = Player.starting("Climb endlessly")
  player.tap_on([0.0, 1.0, 1.27])
  player.start_over()
  expect player.read(".score") == "0" and player.footing() == 6
  expect player.read("[role=timer]") == "0:00"
  player.tap_on([0.0])
  expect player.read(".score") == "10"
}

test "one climb's pause has no hold on the next climb's taps" {
  set_time_limit(120s)
  var player = Player.starting()
  player.pause_and_resume_at(1500)
  player.step_off()
  player.start("Climb again")
  player.tap_on([0.0])
  expect player.read(".score") == "10"
}

// Beats 5 and 6 fall at 2,809 and 3,330. With an allowance of 300, beat 6 has been played by the
// pause, but its tap isn't yet due.
test "with a timing allowance, a pause neither loses a beat nor scores one twice" {
  set_time_limit(120s)
  delay = each(300, -100)
  var player = Player.starting(delay: delay)
  player.tap_on(every_nth(1, 0, 5), late: delay)
  player.pause_and_resume_at(3150 + delay)
  player.tap_on([3.0, 3.5, 4.0, 5.0], late: delay)
  expect player.read(".score") == "62" and player.read(".combo") == "×1 combo 6"
  player.tap_on([6.0, 7.0], late: delay)
  expect player.read(".score") == "84" and player.read(".combo") == "×1 combo 8"
  expect player.footing() == 6
}

test "a drop starts afresh after a pause, even from an early tap at the very end of the run-up" {
  set_time_limit(120s)
  delay = each(0, 300)
  var player = Player.starting(delay: delay)
  player.tap_on([0.0, 1.0, 3.0], late: delay)
  player.pause_and_resume_at(time_of_beat(5.0) + delay + 10)
  player.tap_on([5.0], late: delay - 110)
  player.tap_on([7.0], late: delay)
  expect player.read(".advice") == "Hold every 2nd beat for 2 more…"
  player.tap_on([9.0, 11.0], late: delay)
  expect player.read(".advice") == "Now on every 2nd beat. Your combo carries over."
  expect player.read(".combo") == "×1 combo 7" and player.footing() == 6
}

// After beat 1, the wait becomes a silence on beat 5, by the clock that the taps are judged by.
test "a pause, and stepping off in it, go by the timing allowance in judging a silence" {
  set_time_limit(120s)
  (delay, overdue, stumbles) = each((300, -20, 0), (300, 20, 1), (-100, -20, 0), (-100, 20, 1))
  var player = Player.starting(delay: delay)
  player.tap_on([0.0, 1.0], late: delay)
  player.pause_at(time_of_beat(5.0) + delay + overdue)
  expect player.footing() == 6 - stumbles
  player.choose("End the climb")
  expect player.tab.count(css(".stumble")) == stumbles
}

// Beat 5.27 is on no layer's beat, and 5.5 is on one of the faster layer's.
test "a stray tap at the very end of the run-up costs nothing, and one just after it does" {
  set_time_limit(120s)
  (delay, stray, past_pause, combo, footing) =
    each((0, 5.27, -10, 8, 6), (300, 5.27, -10, 8, 6), (300, 5.5, -10, 8, 6), (300, 5.27, 10, 2, 5))
  var player = Player.starting(delay: delay)
  player.tap_on(every_nth(1, 0, 5), late: delay)
  player.pause_and_resume_at(time_of_beat(stray) + delay - past_pause)
  player.tap_on([stray, 6.0, 7.0], late: delay)
  expect player.read(".combo") == "×1 combo {combo}" and player.footing() == footing
}

test "a beat that was scored just before a pause can be tapped along with, however late" {
  set_time_limit(120s)
  var player = Player.starting()
  player.tap_on(every_nth(1, 0, 18))
  player.pause_and_resume_at(time_of_beat(18.0) + 40)
  player.tap_on([17.0, 18.0, 19.0, 20.0], late: 125)
  expect player.read(".combo") == "×2 combo 21" and player.footing() == 6
}

// Without the pause, these taps would move up and then drop, for 1,339 points.
test "a pause calls off a move up, so tapping along doesn't finish one that a stray tap began" {
  set_time_limit(120s)
  (delay, along) = each((0, 15_090), (0, 15_129), (200, 15_090))
  var player = Player.starting("Climb endlessly", delay: delay)
  player.tap_on(every_nth(1, 0, 35) + [35.5, 36.0], late: delay)
  player.pause_and_resume_at(15_000 + delay)
  player.wait_until(along + delay)
  player.tab.press("space")
  player.tap_on(every_nth(1, 37, 40), late: delay)
  player.step_off_at(16_200 + delay)
  expect player.read(".total") == "1,073 points" and player.read("dd") == "42 | 42 | 0 | 211"
  expect player.tab.count(css(".landing, .stumble")) == 0
}

test "a player who missed a beat before a pause, and then taps every one, stays on their layer" {
  set_time_limit(300s)
  var player = Player.starting("Climb endlessly")
  player.tab.set_frame_rate(1)
  player.tap_on(every_nth(1, 0, 158) + [160.0])
  player.pause_and_resume_at(36_977)
  player.tap_along(every_nth(1, 0, 184))
  player.step_off()
  expect player.figures() == ("28,344", "183", 0, 0)
}

test "a pause calls off a drop, and any beats can be tapped along with after it" {
  set_time_limit(300s)
  (beats, figures, advice) = each(
    (every_nth(1, 0, 84), ("5,160", "83", 0, 0), "Tiring? Tap every 2nd or 3rd beat to drop."),
    (every_nth(2, 0, 84), ("4,422", "79", 1, 0), "Now on every 2nd beat. Your combo carries over."),
    (every_nth(2, 1, 83), ("4,358", "78", 1, 0), "Now on every 2nd beat. Your combo carries over."),
  )
  var player = Player.starting("Climb endlessly")
  player.tab.set_frame_rate(1)
  player.tap_on(every_nth(1, 0, 71) + [73.0, 75.0])
  player.pause_and_resume_at(24_400)
  player.tap_along(beats)
  expect player.read(".advice") == advice
  player.step_off()
  expect player.figures() == figures
}

test "a beat that a pause came just after can still be tapped early" {
  set_time_limit(120s)
  var player = Player.starting()
  player.tap_on(every_nth(1, 0, 5))
  player.pause_and_resume_at(time_of_beat(6.0) + 70)
  player.tap_on([4.0, 5.0, 6.0, 7.0, 8.0], late: -70)
  expect player.read(".combo") == "×1 combo 9" and player.footing() == 6
}

// Each of these keys resumes when it's pressed afresh. Enter pauses too, on the Pause button, and
// Space may be down for a step when something else does.
test "a key that's still held from before a pause doesn't end it" {
  set_time_limit(120s)
  key = each("escape", "enter", "space")
  var player = Player.starting()
  tab = player.tab
  player.wait_until(0)
  tab.focus("Pause")
  tab.key_down(key)
  if key == "space" { tab.press("escape") }
  for _ in 0..3 {
    wait(250ms)
    tab.key_repeat(key)
    expect tab.is_visible("Paused")
  }

  tab.key_up(key)
  wait(100ms)
  expect tab.is_visible("Paused")
  tab.press(key)
  expect not tab.is_visible("Paused")
}

test "one last tap neither ends a pause nor throws the climb away" {
  set_time_limit(120s)
  var player = paused_with_62_points()
  tab = player.tab
  match each("space", "start over", "outside") {
    "space" => {
      wait(300ms)
      tab.press("space")
    }
    "start over" => {
      wait(200ms)
      tab.tap("Start over")
    }
    else => {
      wait(400ms)
      tab.finger_down(css("dialog"), -50.0, -50.0)
      wait(300ms)
      tab.finger_up()
    }
  }

  wait(100ms)
  expect tab.is_visible("Paused") and player.read(".score") == "62"
}

test "Space ends a pause after half a second, and Escape at once" {
  set_time_limit(120s)
  (key, delay) = each(("space", 600ms), ("escape", 100ms))
  player = paused_with_62_points()
  wait(delay)
  player.tab.press(key)
  expect not player.tab.is_visible("Paused") and player.read(".score") == "62"
}

type Presser = space | mouse | finger

// `x` and `y` are measured from the corner of `target`.
fn Presser.down(self, tab: BrowserTab, target: Str, x: F64, y: F64) {
  match self {
    :space => tab.key_down("space")
    :mouse => {
      tab.point_at(target, x, y)
      tab.pointer_down()
    }
    :finger => tab.finger_down(target, x, y)
  }
}

fn Presser.up(self, tab: BrowserTab) {
  match self {
    :space => tab.key_up("space")
    :mouse => tab.pointer_up()
    :finger => tab.finger_up()
  }
}

// Each button, and a place outside the dialog.
const exits: List<(Text, F64)> = [
  ("Resume", 10.0), ("Start over", 10.0), ("End the climb", 10.0), (css("dialog"), -50.0),
]

// A press that moved the focus would leave Space or Enter to start the climb over.
test "a press in a pause's first half second does nothing, wherever and however long it is" {
  set_time_limit(120s)
  presser = each(Presser.space, :mouse, :finger)
  tab = Player.starting().tab
  tab.set_frame_rate(1)
  for (target, inset) in exits + [("Timing", 10.0), (css("dialog h2"), 5.0)] {
    for (begins, lasts) in [(0ms, 50ms), (499ms, 0ms), (499ms, 300ms)] {
      tab.press("escape")
      wait(begins)
      presser.down(tab, target, inset, inset)
      wait(lasts)
      presser.up(tab)
      wait(50ms)
      expect tab.is_visible("Paused") and tab.is_focused("Resume")
      tab.press("escape")
    }
  }
}

test "a press that was already down when a pause began does nothing when it's let go" {
  set_time_limit(120s)
  presser = each(Presser.space, :mouse, :finger)
  tab = Player.starting().tab
  for (target, inset) in exits {
    tab.press("escape")
    place = tab.bounding_box(target)
    tab.press("escape")
    presser.down(tab, css(".hud"), place.x + inset, place.y + inset)
    tab.press("escape")
    wait(600ms)
    presser.up(tab)
    wait(50ms)
    expect tab.is_visible("Paused") and tab.is_focused("Resume")
    tab.press("escape")
  }
}

test "a press works from half a second into a pause, even after one that came too soon" {
  set_time_limit(120s)
  presser = each(Presser.space, :mouse, :finger)
  (target, inset) = each(exits)
  tab = Player.starting().tab
  tab.press("escape")
  for delay in [100ms, 400ms] {
    expect tab.is_visible("Paused")
    wait(delay)
    presser.down(tab, target, inset, inset)
    presser.up(tab)
  }

  expect not tab.is_visible("Paused")
}

test "a second finger that comes later doesn't make the first one count" {
  set_time_limit(120s)
  (target, inset) = each(exits)
  tab = Player.starting().tab
  tab.press("escape")
  tab.finger_down(target, inset, inset)
  wait(600ms)
  tab.finger_down(css("dialog h2"), 5.0, 5.0, finger: 2)
  tab.finger_up()
  tab.finger_up(finger: 2)
  expect tab.is_visible("Paused")
}

test "Escape, Enter and Tab work at once, even with a finger down, and after its touch" {
  set_time_limit(120s)
  var player = Player.starting()
  tab = player.tab
  for key in ["escape", "enter"] {
    tab.press("escape")
    tab.tap("Start over")
    tab.press(key)
    expect not tab.is_visible("Paused")
  }

  tab.press("escape")
  tab.finger_down("Start over", 10.0, 10.0)
  tab.press("tab")
  tab.press("tab")
  tab.finger_up()
  expect tab.is_focused("End the climb")
  tab.press("enter")
  expect player.read("h1") == "You stepped off"
}

test "the half second goes by each pause's own start, however that came about" {
  set_time_limit(120s)
  tab = Player.starting(each("Climb endlessly", "Watch and listen")).tab
  for cause in ["button", "hiding"] {
    if cause == "button" {
      tab.click("Pause")
    } else {
      tab.hide()
      tab.show()
    }

    wait(499ms)
    tab.click("Resume")
    expect tab.is_visible("Paused")
    wait(1ms)
    tab.click("Resume")
    expect not tab.is_visible("Paused")
  }
}
