import test_tabs { BrowserTab, css, open_tab, role, wait }
import ./beats { every_nth }
import ./player { Player }
import ./samples { climb_a }

with test_tabs

fn expect_hud_to_fit(tab: BrowserTab, width: Int, height: Int) {
  parts = tab.bounding_boxes(css(".tally, .corner, .mixer, .progress, .advice, .watching"))
  for i, part in parts {
    expect part.x >= 0.0 and part.x + part.width <= F64(width)
    expect part.y >= 0.0 and part.y + part.height <= F64(height)
    expect not parts[..i].any(other => other.overlaps(part))
  }
}

test "every screen fits a phone, either way up" {
  (width, height) = each((360, 640), (740, 360))
  tab = open_tab("/")
  tab.set_frame_rate(2)
  tab.resize(width, height)
  expect not tab.overflows_horizontally(css(".title"))
  tab.click("Watch and listen")
  wait(5s)
  expect_hud_to_fit(tab, width, height)
  tab.click("Pause")
  wait(500ms)
  tab.click("End the climb")
  expect not tab.overflows_horizontally(css(".results"))
  expect not tab.overflows_horizontally(css(".flights"))
}

// The early drop gives the list of layers all six of its rows.
test "a race, its results and its replay fit a phone, and the zoom buttons leave the spiral clear" {
  set_time_limit(120s)
  (width, height) = each((360, 640), (740, 360))
  var player = Player.starting("Best: 5,776", kept: climb_a())
  tab = player.tab
  tab.resize(width, height)
  player.start("Race it")
  player.tap_on(every_nth(2, 0, 6))
  expect_hud_to_fit(tab, width, height)

  player.step_off()
  tab.click("Copy link")
  notice = tab.bounding_box(css(".sharing [role=status]"))
  expect notice.y + notice.height < F64(height + 1)
  expect not tab.overflows_horizontally(css(".results, .report"))
  spiral = tab.bounding_box(css(".zoomable-frame"))
  expect not tab.bounding_boxes(css("figure button")).any(button => button.overlaps(spiral))

  player.start("Watch it")
  player.wait_until(3500)
  expect_hud_to_fit(tab, width, height)

  tab.visit("/#A")
  expect not tab.overflows_horizontally(css(".title"))
  expect tab.bounding_box(role(:alert)).y >= 0.0
}

test "the pause and its Timing fit a phone, with no scrolling" {
  set_time_limit(120s)
  (width, height) = each((360, 640), (320, 568), (740, 360), (568, 290))
  tab = Player.starting().tab
  tab.resize(width, height)
  tab.click("Pause")
  for (name, button) in [("Paused", "Timing"), ("Timing", "Done")] {
    wait(500ms)
    selector = "dialog[aria-label={name}]"
    box = tab.bounding_box(css(selector))
    expect box.x >= 0.0 and box.x + box.width <= F64(width)
    expect box.y >= 0.0 and box.y + box.height <= F64(height)
    expect not tab.overflows_horizontally(css(selector))
    parts = tab.bounding_boxes(css("{selector} :is(h2, p, label, small, button)"))
    for i, part in parts {
      expect part.y >= box.y and part.y + part.height <= box.y + box.height
      expect not parts[..i].any(other => other.overlaps(part))
    }

    tab.tap(button)
  }
}

test "the title holds still for someone who has asked for less motion" {
  is_reduced = each(true, false)
  tab = open_tab("/")
  tab.set_reduced_motion(is_reduced)
  wait(100ms)
  before = tab.color_at(role(:img), 854.0, 432.0)
  wait(500ms)
  expect (tab.color_at(role(:img), 854.0, 432.0) == before) == is_reduced
}

test "nothing that a person does at random breaks the page" {
  set_time_limit(120s)
  tab = open_tab("/")
  tab.set_frame_rate(2)
  tab.run_random_steps(60)
}
