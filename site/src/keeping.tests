// Which climbs become bests, and how a best's whole climb is opened from the title.
import test_tabs { css, open_blank_tab, open_tab }
import ./beats { every_nth }
import ./player { Player, paused_with_62_points, save_best }
import ./samples { beats_of_a, climb_a, stepped_off }

with test_tabs

const unkept = "This climb couldn't be stored, so your best has no climb to race."

fn Player.resume_and_fall(edit self) {
  @resume()
  @wait_until(@now + 12_000)
}

test "each kind of climb keeps its own best, which a worse climb doesn't replace" {
  set_time_limit(120s)
  var player = Player.starting("Climb endlessly")
  player.tap_on([0.0, 1.0, 2.0])
  player.wait_until(15_000)
  expect player.read("h1") == "You lost your footing" and player.read(".record") == "A new best"

  player.start("Climb again")
  player.tap_on([0.0])
  player.step_off()
  expect player.read(".record") == "Best: 30"

  player.tab.reload()
  expect player.read(".best:nth-of-type(2)") == "Best: 30"
  player.start("Sprint for 90 seconds")
  player.tap_on([0.0, 1.0])

  // A climb that's abandoned while it's paused still counts.
  player.tab.press("escape")
  player.tab.reload()
  expect player.read(".best") == "Best: 20 | Best: 30"
}

test "of two climbs at once in two tabs, the better is kept, whichever ends last" {
  set_time_limit(120s)
  var better = Player.starting(), worse = Player.starting()
  better.tap_on([0.0])
  worse.tab.press("space")
  better.tap_on([1.0])
  for player in each([better, worse], [worse, better]) { player.step_off() }
  expect better.read(".total") == "20 points" and worse.read(".total") == "10 points"
  expect better.read(".record") == "A new best" and worse.read(".record") == "Best: 20"
  worse.tab.reload()
  expect worse.read(".best:nth-of-type(1)") == "Best: 20"
  worse.tab.click("Best: 20")
  expect worse.read(".total") == "20 points"
}

// This climb scores 20, and another tab saves its own best partway through.
test "the results give the best of every other climb, unless this one has beaten it" {
  set_time_limit(120s)
  (earlier, meanwhile) = each((10, 10), (10, 15), (10, 30), (20, 20), (30, 40))
  tab = open_blank_tab()
  tab.store(:local, "stair.bests", "\{\"sprint\": {earlier}}")
  var player = Player.starting()
  player.tap_on([0.0])
  tab.store(:local, "stair.bests", "\{\"sprint\": {meanwhile}, \"endless\": 99}")
  player.tap_on([1.0])
  player.step_off()
  expect player.read(".record") == if meanwhile < 20 { "A new best" } else { "Best: {meanwhile}" }
}

test "a best opens its whole results from the title, after a reload" {
  set_time_limit(120s)
  var player = Player.starting("Climb endlessly")
  player.tap_on(beats_of_a())
  player.step_off_at(31_800)
  played = player.tab.texts(css("dd, td, .aside"))

  expect player.reopened("5,776") == "Endless · 0:31 | You stepped off"
  expect player.read(".total") == "5,776 points" and player.read(".record") == "Best: 5,776"
  expect player.read("dd") == "96 | 96 | 1 | 305"
  expect player.read("td:last-child") == "3,802 | 1,974"
  expect player.tab.texts(css("dd, td, .aside")) == played
  expect player.read(".results .primary") == "Race it"

  player.tab.click("Back to the title")
  expect player.read(".best") == " | Best: 5,776"
}

test "a climb that's left paused is kept as if the player had stepped off there" {
  set_time_limit(120s)
  expect paused_with_62_points().reopened("62") == "Endless · 0:03 | You stepped off"
}

test "a climb that's resumed replaces what it kept at its pause, even with no more points" {
  set_time_limit(120s)
  var player = paused_with_62_points()
  player.resume_and_fall()
  expect player.read(".record") == "A new best"
  expect player.reopened("62") == "Endless · 0:11 | You lost your footing"
  expect player.tab.count(css(".stumble")) == 6
}

// With no taps after beat 0, the fall is at 9,138.
test "a climb that has just ended is kept before its results show" {
  set_time_limit(120s)
  var player = Player.starting("Climb endlessly")
  player.tap_on([0.0])
  player.wait_until(9800)
  expect player.footing() == 0 and player.tab.count(css(".results")) == 0
  expect player.reopened("10") == "Endless · 0:09 | You lost your footing"
}

test "a tie keeps the earlier climb, whether it was kept before this one began or since" {
  set_time_limit(120s)
  earlier = stepped_off([0.0, 1.0], 2000)
  is_before = each(true, false)
  var player = Player.starting("Climb endlessly", kept: if is_before { earlier } else { none })
  player.tap_on([0.0])
  player.pause_and_resume_at(300)
  if not is_before { save_best(player.tab, earlier) }
  player.tap_on([1.0])
  player.step_off_at(1000)
  expect player.read(".record") == "Best: 20"
  expect player.reopened("20") == "Endless · 0:02 | You stepped off"
}

test "a climb that was paused in another tab doesn't replace a better one that was played since" {
  set_time_limit(120s)
  var waiting = paused_with_62_points(), player = Player.starting("Climb endlessly")
  player.tap_on(every_nth(1, 0, 8))
  player.step_off_at(4500)
  if each(true, false) { waiting.resume_and_fall() } else { waiting.choose("End the climb") }
  expect waiting.read(".total") == "62 points" and waiting.read(".record") == "Best: 96"
  for one in [waiting, player] {
    expect one.reopened("96") == "Endless · 0:04 | You stepped off"
  }
}

test "a tab that missed another's best doesn't replace it either" {
  set_time_limit(120s)
  var player = Player.starting("Climb endlessly")
  other = open_blank_tab(browser: "elsewhere")
  save_best(other, climb_a())
  for key in ["stair.bests", "stair.climb.endless"] {
    player.tab.store(:local, key, other.stored(:local, key), is_heard: false)
  }

  player.tap_on([0.0])
  player.step_off()
  expect player.read(".record") == "Best: 5,776"
  player.tab.click("Back to the title")
  player.tab.click("Best: 5,776")
  expect player.read(".total") == "5,776 points"
}

test "a best that an older page saved has no climb, and stays until it's beaten" {
  set_time_limit(120s)
  tab = open_blank_tab()
  if each(true, false) { save_best(tab, stepped_off([0.0], 300)) }
  tab.store(:local, "stair.bests", `{"sprint":0,"endless":20}`)
  var player = Player.starting("Climb endlessly")
  for (beats, best, buttons) in [([0.0, 1.0][..], 20, 0), ([0.0, 1.0, 2.0][..], 30, 1)] {
    player.tap_on(beats)
    player.step_off()
    player.tab.click("Back to the title")
    expect player.read(".best") == " | Best: {best}"
    expect player.tab.count(css(".best button")) == buttons
    player.start("Climb endlessly")
  }
}

test "an old best of 1,000 outlasts 782 points, and its replacement outlasts another tab's 62" {
  set_time_limit(300s)
  open_blank_tab().store(:local, "stair.bests", `{"sprint":0,"endless":1000}`)
  waiting = paused_with_62_points()
  var player = Player.starting("Climb endlessly")
  for one in [waiting, player] { one.tab.set_frame_rate(1) }
  player.tap_on(every_nth(1, 0, 29) + every_nth(1, 31, 40))
  expect player.tab.count(css(".lead")) == 0
  player.step_off_at(16_200)
  expect player.read(".total, .record, .verdict") == "782 points | Best: 1,000"

  player.start("Climb again")
  player.tap_on(beats_of_a())
  player.step_off_at(31_800)
  waiting.choose("End the climb")
  expect waiting.read(".total, .record") == "62 points | Best: 5,776"
  expect waiting.reopened("5,776") == "Endless · 0:31 | You stepped off"
}

test "a stored climb that's damaged, or is the other mode's, leaves its best with none" {
  tab = open_blank_tab()
  save_best(tab, stepped_off([0.0], 300, mode: :sprint))
  tab.store(:local, "stair.bests", `{"sprint":10,"endless":10}`)
  tab.store(
    :local,
    "stair.climb.endless",
    each(tab.stored(:local, "stair.climb.sprint"), `{"climb":"A"}`, "?"),
  )
  tab.visit("/")
  expect tab.texts(css(".best")) == ["Best: 10", "Best: 10"]
  expect tab.count(css(".best button")) == 1
}

test "the results say when a best's climb couldn't be stored" {
  set_time_limit(120s)
  is_full = each(true, false)
  var player = Player.starting("Climb endlessly")
  player.tab.set_storage_full(is_full)
  player.tap_on([0.0])
  player.step_off()
  expect player.read(".record") == "A new best" and player.tab.is_visible(unkept) == is_full
  player.tab.click("Back to the title")
  expect player.tab.count(css(".best button")) == if is_full { 0 } else { 1 }

  // The score lasts for this visit at least.
  player.start("Climb endlessly")
  player.step_off()
  expect player.read(".record") == "Best: 10" and not player.tab.is_visible(unkept)

  player.tab.set_storage_full(false)
  player.start("Climb again")
  player.tap_on([0.0, 1.0])
  player.step_off_at(1000)
  expect player.reopened("20") == "Endless · 0:01 | You stepped off"
}

test "what was kept at a pause doesn't pass for a climb whose end couldn't be stored" {
  set_time_limit(120s)
  var player = paused_with_62_points()
  player.tab.set_storage_full(true)
  player.resume_and_fall()
  expect player.tab.is_visible(unkept)
  player.reload()
  expect player.read(".best") == " | Best: 62" and player.tab.count(css(".best button")) == 0
}

test "a title that's open follows another tab's best" {
  tab = open_tab("/")
  tab.set_frame_rate(4)
  save_best(tab, climb_a())
  tab.click("Best: 5,776")
  expect tab.texts(css(".total")) == ["5,776 points"]
}
