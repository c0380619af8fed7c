import test_tabs { css, open_tab, wait }

with test_tabs

test "the page opens on a stair that has been climbed" {
  tab = open_tab("/")
  wait(100ms)
  tread = tab.color_at(css("canvas"), 560.0, 432.0)
  expect tread.a == 255 and tread.r > 200
}
