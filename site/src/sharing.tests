import test_tabs { css, role, wait }
import ./beats { every_nth }
import ./player { Player }
import ./samples { climb_a, link_to, stepped_off }

with test_tabs

// Opens a link in a fresh browser, which has `delay` for its timing allowance.
fn friend_opening(link: Str, delay: Int = 0) -> Player {
  Player.opening(link, delay: delay, is_held: true, browser: "friend")
}

test "a link shows its climb, and watching that to the end saves nothing, whatever is tapped" {
  set_time_limit(120s)
  var player = friend_opening(Player.starting("Best: 5,776", kept: climb_a()).copy_link())
  results = player.tab.screen()
  expect player.read("h1, .total, .record, .verdict") == "A shared climb | 5,776 points"
  expect player.read(".report button") == "Race it | Back to the title | Watch it | Copy link"

  player.start("Watch it")
  for time in 0..=32_000 by 4000 {
    player.wait_until(time + 150)
    player.tab.press("space")
  }

  expect player.read(".score") == "5,776" and player.read(".combo") == "×5 combo 96"
  wait(2s)
  expect player.tab.screen() == results and player.tab.stored_keys(:local) == ["stair.settings"]
  player.tab.reload()
  expect player.tab.screen() == results
}

test "a shared climb is the rival until the player goes back to the title" {
  set_time_limit(120s)
  var player = friend_opening(link_to(climb_a()))
  player.start("Race it")
  player.tap_on(every_nth(1, 0, 5))
  player.step_off_at(3000)
  expect player.read(".kicker, .record, .verdict") == "Endless · 0:03 | A new best | Lost by 5,714"
  expect player.tab.address() == "/"

  player.start("Watch it")
  player.step_off()
  player.start("Climb again")
  player.start_over()
  player.step_off()
  expect player.read(".record, .verdict") == "Best: 62 | Lost by 5,776"

  player.tab.click("Back to the title")
  player.start("Climb endlessly")
  player.step_off()
  expect player.read(".verdict") == "Lost by 62"
}

test "a shared sprint is raced in a sprint" {
  var player = friend_opening(link_to(stepped_off([0.0], 300, mode: :sprint)))
  player.start("Race it")
  expect player.read(".lead b, [role=timer]") == "Level | 1:30"
}

test "a link has the same climb, whatever its pause and either browser's allowance" {
  set_time_limit(120s)
  var player = Player.starting("Climb endlessly", delay: 200)
  player.tap_on(every_nth(1, 0, 35) + [35.5, 36.0], late: 200)
  player.pause_and_resume_at(15_200)
  player.wait_until(15_290)
  player.tab.press("space")
  player.tap_on(every_nth(1, 37, 40), late: 200)
  player.step_off_at(16_400)

  var friend = friend_opening(player.copy_link(), delay: -100)
  expect friend.read(".total, dd") == "1,073 points | 42 | 42 | 0 | 211"
  expect friend.read(".kicker, td") == player.read(".kicker, td")
  friend.start("Watch it")
  friend.wait_until(16_500)
  expect friend.read(".score, .combo") == "1,073 | ×3 combo 42"
  expect friend.tab.count(css(".landing, .stumble")) == 0
}

test "a damaged link shows the title and says so, and changes nothing that's saved" {
  set_time_limit(120s)
  whole = link_to(climb_a())
  var player = friend_opening(
    each(
      copy whole[..whole.size - 1],
      "{whole[..40]}{if whole[40] == 'A' { "B" } else { "A" }}{whole[41..]}",
      "{whole[..40]}%{whole[41..]}",
      "/#%",
    )
  )
  expect player.read("[role=alert]") == "That link is damaged."
  expect player.tab.stored_keys(:local) == ["stair.settings"]
  player.start("Climb endlessly")
  player.step_off()
  player.tab.click("Back to the title")
  expect player.tab.count(role(:alert)) == 0 and player.tab.address() == "/"
}

// Changes the fragment with no reload, as pasting a link into the tab's address bar does.
fn Player.follow(self, link: Str) { @tab.visit(link) }

test "opening a link in mid-climb steps the player off, and keeps their best" {
  set_time_limit(120s)
  (link, shown) = each((link_to(climb_a()), "A shared climb"), ("/#A", "That link is damaged."))
  var player = Player.starting("Climb endlessly")
  player.tap_on(every_nth(1, 0, 5))
  player.wait_until(3000)
  if each(true, false) { player.tab.press("escape") }
  player.follow(link)
  wait(15s)
  expect player.tab.is_visible(shown) and not player.tab.is_visible("Paused")
  if shown == "A shared climb" { player.tab.click("Back to the title") }
  player.tab.click("Best: 62")
  expect player.read(".kicker, h1") == "Endless · 0:03 | You stepped off"
}

test "one link can follow another, or be opened again, and Back leaves it" {
  set_time_limit(120s)
  var player = friend_opening("/")
  player.follow(link_to(climb_a()))
  _ = player.copy_link()
  for _ in 0..2 {
    player.follow(link_to(stepped_off([0.0], 300)))
    expect player.read(".total, .sharing [role=status]:not(:empty)") == "10 points"
    player.tab.click("Back to the title")
  }

  player.follow(link_to(climb_a()))
  player.tab.back()
  expect player.tab.is_visible("Climb endlessly")
}
