import test_tabs { css, open_tab, role, wait }

with test_tabs

test "every screen fits a phone, either way up" {
  (width, height) = each((360, 640), (740, 360))
  tab = open_tab("/")
  tab.set_frame_rate(2)
  tab.resize(width, height)
  expect not tab.overflows_horizontally(css(".title"))
  tab.click("Watch and listen")
  wait(5s)
  parts = tab.bounding_boxes(css(".tally, .corner, .mixer, .progress, .advice, .watching"))
  for i, part in parts {
    expect part.x >= 0.0 and part.x + part.width <= F64(width)
    expect part.y >= 0.0 and part.y + part.height <= F64(height)
    expect not parts[..i].any(other => other.overlaps(part))
  }

  tab.click("Pause")
  wait(500ms)
  tab.click("End the climb")
  expect not tab.overflows_horizontally(css(".results"))
  expect not tab.overflows_horizontally(css(".flights"))
}

test "the title holds still for someone who has asked for less motion" {
  is_reduced = each(true, false)
  tab = open_tab("/")
  tab.set_reduced_motion(is_reduced)
  wait(100ms)
  before = tab.color_at(role(:img), 854.0, 432.0)
  wait(500ms)
  expect (tab.color_at(role(:img), 854.0, 432.0) == before) == is_reduced
}

test "nothing that a person does at random breaks the page" {
  set_time_limit(120s)
  tab = open_tab("/")
  tab.set_frame_rate(2)
  tab.run_random_steps(60)
}
