import test_tabs { css }
import ./beats { every_nth }
import ./player { Player }

// Frames come four times a second here, and a pace can have gained this share since the last.
const frame_lag = 0.012

fn paces_are(player: Player, wanted: [F64]) -> Bool {
  shown = player.tab.texts(css(".pace")).filter_map(text => text.to_float())
  shown.size == wanted.size
    and every i in 0..wanted.size { shown[i].is_near(wanted[i], 0.5 + frame_lag * wanted[i]) }
}

test "the list gives each layer's ratio and pace, before a drop and after" with test_tabs {
  set_time_limit(120s)
  var player = Player.starting()
  player.tap_on(every_nth(1, 0, 12))
  expect player.read(".ratio") == "×4 | ×2 | You | ÷2 | ÷3"
  expect paces_are(player, [533.1, 266.5, 133.3, 66.6, 44.4])

  player.tap_on([15.0, 18.0, 21.0])
  expect player.read(".ratio") == "×12 | ×6 | ×3 | You | ÷2 | ÷3"
  expect paces_are(player, [632.9, 316.4, 158.2, 52.7, 26.4, 17.6])
  expect player.tab.attribute(css(".layer-one_up i"), "style") == "width: 100%;"
  expect player.tab.attribute(css(".layer-half i"), "style") == "width: 0%;"
}
