import test_tabs { BrowserTab, css, open_tab, role, wait }
import ./beats { every_nth, time_of_beat }
import ./player { Player }
import ./tower { Camera }

with test_tabs

test "the page opens on a stair that has been climbed" {
  tab = open_tab("/")
  wait(100ms)
  tread = tab.color_at(css("canvas"), 854.0, 432.0)
  expect tread.a == 255 and tread.r > 200
}

// Whether the lamps for every second beat and every third are on the line, in that order.
fn lamps(tab: BrowserTab) -> List<Bool> {
  // One of these places may be on the lamp's digit, which is dark.
  [519.0, 574.0].map(
    y => [930.0, 937.0, 944.0].any(x => tab.color_at(css("canvas"), x, y).b >= 240)
  )
}

test "a slower layer's lamp crosses the line on each of its beats" {
  var player = Player.opening()
  player.tab.set_frame_rate(60)
  for (number, lit) in [
    (78.0, [true, true]),
    (80.0, [true, false]),
    (81.0, [false, true]),
    (83.0, [false, false]),
  ] {
    player.wait_until(time_of_beat(number))
    expect lamps(player.tab) == lit
  }
}

test "the title's stair isn't held back after a climb that was" {
  set_time_limit(120s)
  var player = Player.starting(delay: 300, is_held: true)
  player.step_off()
  player.go_back_to_the_title()
  player.tab.set_frame_rate(60)
  player.wait_until(time_of_beat(78.0))
  expect lamps(player.tab) == [true, true]
}

test "README.md's first climb goes as it says" {
  set_time_limit(120s)
  var player = Player.starting("Climb endlessly")
  expect player.read(".advice") == "Tap on the beat in 5…"
  player.tap_on(every_nth(1, 0, 5))
  expect player.read(".score") == "62"
  player.tap_on([7.0, 9.0, 11.0])
  expect player.read(".advice") == "Now on every 2nd beat. Your combo carries over."
  player.step_off()
  expect player.figures() == ("91", "9", 1, 0)
}

test "taps on the beat add to the score and the combo" {
  var player = Player.starting()
  expect player.read(".advice") == "Tap on the beat in 5…"
  expect player.read("[role=timer]") == "1:30"
  player.tap_on(every_nth(1, 0, 6))
  expect player.read(".score") == "73" and player.read(".combo") == "×1 combo 7"
  expect player.read("[role=timer]") == "1:27" and player.footing() == 6
}

test "a drop to every second or third beat carries the combo across" {
  set_time_limit(120s)
  (stride, words) = each((2, "2nd"), (3, "3rd"))
  var player = Player.starting("Climb endlessly")
  player.tap_on(every_nth(1, 0, 20) + every_nth(stride, 20 + stride, 20 + 2 * stride))
  expect player.read(".advice") == "Hold every {words} beat for 1 more…"
  player.tap_on([F64(20 + 3 * stride)])
  expect player.read(".advice") == "Now on every {words} beat. Your combo carries over."
  expect player.read(".combo") == "×2 combo 24" and player.footing() == 6
}

test "a stray tap costs the combo and a foothold" {
  var player = Player.starting()
  player.tap_on([0.0, 1.0, 1.27])
  expect player.read(".advice") == "Off the beat." and player.footing() == 5
  expect player.tab.name_of(css(".footing")) == "5 of 6 footholds"
  player.tap_on([2.0])
  expect player.read(".score") == "30" and player.read(".combo") == "×1 combo 1"
}

test "a tap near the edge of the window keeps the combo, and draws no remark" {
  set_time_limit(120s)
  usual_advice = "Faster steps earn more. Stay as long as you dare."
  var player = Player.starting("Climb endlessly")
  player.tap_on(every_nth(1, 0, 35))
  player.tap_on([36.0], late: each(110, -110))
  expect player.read(".advice") == usual_advice
  for number in every_nth(1, 37, 40) {
    player.tap_on([number])
    expect player.read(".advice") == usual_advice
  }

  expect player.read(".score") == "1,015" and player.read(".combo") == "×3 combo 41"
  expect player.footing() == 6
}

test "letters, arrows, the mouse and a finger all tap, and two at once score once" {
  var player = Player.starting()
  tab = player.tab
  player.wait_until(0)
  tab.press("j")
  tab.press("f")
  player.wait_until(time_of_beat(1.0))
  tab.press("up")
  player.wait_until(time_of_beat(2.0))
  tab.click(css(".hud"))
  player.wait_until(time_of_beat(3.0))
  tab.tap(css(".hud"))
  expect player.read(".score") == "40" and player.read(".combo") == "×1 combo 4"
}

test "a held key, a shortcut and a right click don't tap" {
  var player = Player.starting()
  player.wait_until(0)
  player.tab.key_down("j")
  player.wait_until(time_of_beat(1.0))
  player.tab.key_repeat("j")
  player.tab.press("ctrl+c")
  player.tab.press("enter")
  player.tab.right_click(css(".hud"))
  expect player.read(".combo") == "×1 combo 1"
}

test "the ghost climbs to the summit whatever the watcher taps, and then hands over" {
  set_time_limit(120s)
  var player = Player.starting("Watch and listen")
  player.tap_on([0.0, 0.3, 1.27])
  player.wait_until(time_of_beat(3.0) - 20)
  expect player.read(".combo") == "×1 combo 3" and player.footing() == 6

  player.tab.set_frame_rate(1)
  player.wait_until(93_000)
  expect player.read("h1") == "The ghost's climb" and player.read(".kicker") == "Sprint · 1:30"
  expect player.read(".landing") == "3 | 2 | 2 | 3" and player.tab.count(css(".stumble")) == 0

  expect player.tab.stored(:local, "stair.bests") is none

  player.start("Your turn")
  player.tap_on([1.0])
  expect player.read(".combo") == "×1 combo 1"
}

// Whether the stair has a move up's white arrow over the beat `number`, 30 ms from now.
fn Player.sees_arrow_on(edit self, number: F64) -> Bool {
  @glance_at(@now + 30)
  (box, time) = (@tab.bounding_box(css("canvas")), time_of_beat(number))
  tip = Camera.fitting(box.width, box.height, 0.0, @now).project(time, time, 0.8, lift: 0.02)
  seen = @tab.color_at(css("canvas"), tip.x, tip.y - 11.0)
  (seen.r, seen.g, seen.b) == (255, 250, 240)
}

// The faster layer passes 480 at 18,946, and beat 50.5 falls at 18,947.
test "a move up is asked for only if it can be made before the faster layer closes" {
  set_time_limit(120s)
  (first, advice, score, footing) = each(
    (49, ["Too fast to move up.", "Too fast to move up.", "Off the beat."], "1,747", 5),
    (
      48,
      [
        "Hold the faster layer for 2 more…",
        "Hold the faster layer for 1 more…",
        "Now on the faster layer. Your combo carries over.",
      ],
      "1,819",
      6,
    ),
  )
  var player = Player.starting("Climb endlessly")
  player.tab.set_frame_rate(1)
  player.tap_on(every_nth(1, 0, first))
  for i, words in advice {
    player.tap_on([F64(first) + 0.5 * F64(i + 1)])
    expect player.read(if first == 49 { ".advice.tone-warning" } else { ".advice.tone-up" })
      == words
    if i < 2 {
      expect player.sees_arrow_on(F64(first) + 1.5) == (first == 48)
    }
  }

  expect player.read(".score") == score and player.footing() == footing
}

// Beat 225 would make the drop, but the layer has faded away by then.
test "a drop is still asked for when the climb will end before it's made" {
  set_time_limit(300s)
  var player = Player.starting("Climb endlessly")
  player.tab.set_frame_rate(1)
  player.tap_on(every_nth(1, 0, 219) + [221.0, 223.0])
  expect player.read(".advice") == "Hold every 2nd beat for 1 more…"
  player.wait_until(46_000)
  expect player.read(".kicker, h1") == "Endless · 0:42 | Your layer faded away"
  expect player.figures() == ("41,064", "222", 0, 0) and player.read("dd") == "222 | 222 | 0 | 718"
}

test "a move up that the summit would cut short gets the warning, even at a slow pace" {
  set_time_limit(300s)
  var player = Player.starting()
  player.tab.set_frame_rate(1)
  player.tap_on(every_nth(1, 0, 90) + every_nth(3, 93, 300) + every_nth(9, 309, 894))
  player.tap_on(every_nth(27, 921, 1731) + every_nth(54, 1785, 2217))
  for number in [2244.0, 2271.0] {
    player.tap_on([number])
    expect player.read(".advice") == "Too fast to move up."
    expect player.read(".layer-one_up .pace").to_int() is some(pace) and pace < 240
  }

  player.wait_until(93_000)
  expect player.read(".kicker, h1") == "Sprint · 1:30 | You reached the summit"
  expect player.figures() == ("23,584", "269", 4, 0) and player.tab.texts(css("dd"))[2] == "4"
}
