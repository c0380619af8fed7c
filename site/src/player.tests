// Helps a page test to play in time.
import json { Json }
import test_tabs { BrowserTab, css, open_blank_tab, wait }
import ./beats { every_nth, time_of_beat }
import ./recording { Recording }
import ./samples { packed }

const title_time = 24_000
const start_time = -2700

// It keeps its own account of the climb's clock, from the README. `now` is the time by the drums,
// `delay` the allowance that's in force, and `run_up_end` where the latest run-up ends.
pub type Player {
  pub tab: BrowserTab,
  pub readonly now: Int = title_time,
  delay: Int = 0,
  run_up_end: Int = start_time,
}

data Settings { delay: Int = 0 }
Settings is Json

// Opening and starting

// Taps don't depend on frames, so a few will do. `delay` is the timing allowance that has been
// saved, and `is_held` holds the stair back by it. `kept` is a best that has been saved with its
// climb.
pub fn Player.opening(
  address: Str = "/",
  delay: Int = 0,
  is_held: Bool = false,
  kept: Recording? = none,
  browser: Str = "tab",
) -> Player {
  tab = open_blank_tab(browser: browser)
  if delay != 0 or is_held {
    tab.store(:local, "stair.settings", "\{\"delay\": {delay}, \"holds_stair_back\": {is_held}}")
  }

  if kept is some(recording) { save_best(tab, recording) }
  tab.visit(address)
  tab.set_frame_rate(4)
  Player { tab }
}

// Opens the title, and presses one of its buttons.
pub fn Player.starting(
  button: Str = "Sprint for 90 seconds",
  delay: Int = 0,
  is_held: Bool = false,
  kept: Recording? = none,
) -> Player {
  var player = Player.opening(delay: delay, is_held: is_held, kept: kept)
  player.start(button)
  player
}

pub fn paused_with_62_points() -> Player {
  var player = Player.starting("Climb endlessly")
  player.tap_on(every_nth(1, 0, 5))
  player.pause_at(3000)
  player
}

// Saves it as another tab would.
pub fn save_best(tab: BrowserTab, recording: Recording) {
  (mode, score) = (recording.climb.mode.name, recording.climb.tally.score)
  tab.store(:local, "stair.bests", "\{\"{mode}\": {score}}")
  tab.store(:local, "stair.climb.{mode}", "\{\"climb\": \"{packed(recording)}\"}")
}

// Clicks a button that starts a climb.
pub fn Player.start(edit self, button: Str) {
  @tab.click(button)
  (@now, @run_up_end, @delay) = (start_time, start_time, @saved_delay())
}

pub fn Player.go_back_to_the_title(edit self) {
  @tab.click("Back to the title")
  @now = title_time
}

// Opens the title afresh.
pub fn Player.reload(self) {
  @tab.reload()
  @tab.set_frame_rate(4)
}

// The kicker and the heading of the kept climb whose score is `best`, after a reload.
pub fn Player.reopened(self, best: Str) -> Text {
  @reload()
  @tab.click("Best: {best}")
  @read(".kicker, h1")
}

fn Player.saved_delay(self) -> Int {
  text = @tab.stored(:local, "stair.settings") else return 0
  json.decode<Settings>(text).delay catch _ { panic("the settings are damaged") }
}

// Tapping

pub fn Player.wait_until(edit self, time: Int) {
  wait(Duration.from_ms(time - @now))
  @now = time
}

pub fn Player.tap_on(edit self, beats: [F64], late: Int = 0) {
  for number in beats {
    @wait_until(time_of_beat(number) + late)
    @tab.press("space")
  }
}

// Taps those of the beats that are still to come.
pub fn Player.tap_along(edit self, beats: [F64], late: Int = 0) {
  now = @now
  @tap_on(beats.filter(number => time_of_beat(number) + late >= now), late: late)
}

// Pausing

pub fn Player.pause_at(edit self, time: Int) {
  @wait_until(time)
  @tab.press("escape")
}

pub fn Player.resume(edit self) {
  @tab.press("escape")
  @wind_back()
}

pub fn Player.resume_by_button(edit self) {
  @choose("Resume")
  @wind_back()
}

// The run-up ends where the judging stopped, and a replay has none.
fn Player.wind_back(edit self) {
  judged = max(@now, @run_up_end) - @delay
  @delay = @saved_delay()
  @run_up_end = judged + @delay
  is_replay = @read(".watching").starts_with("A replay")
  @now = if is_replay { @run_up_end } else { max(@run_up_end - 2000, start_time) }
}

// The pause is longer than a silence takes.
pub fn Player.pause_and_resume_at(edit self, time: Int) {
  @pause_at(time)
  wait(3s)
  @resume()
}

// Clicks one of the pause's buttons, as soon as they can be clicked.
pub fn Player.choose(self, button: Str) {
  wait(500ms)
  @tab.click(button)
}

pub fn Player.start_over(edit self) {
  @tab.press("escape")
  wait(500ms)
  @start("Start over")
}

pub fn Player.step_off(self) {
  @tab.press("escape")
  @choose("End the climb")
}

pub fn Player.step_off_at(edit self, time: Int) {
  @wait_until(time)
  @step_off()
}

pub fn Player.open_timing_at(edit self, time: Int) {
  @pause_at(time)
  @choose("Timing")
}

pub fn Player.close_timing_and_resume(edit self) {
  @tab.click("Done")
  @resume_by_button()
}

pub fn Player.allow_at(edit self, time: Int, delay: Int) {
  @open_timing_at(time)
  @tab.type("Delay", "{delay}")
  @close_timing_and_resume()
}

// Looking

// Waits until `time`, with a frame just then. Only a frame or a pause brings the page up to date.
pub fn Player.glance_at(edit self, time: Int) {
  @wait_until(time - 2)
  @tab.set_frame_rate(1000)
  @wait_until(time)
  @tab.set_frame_rate(4)
}

// The green of places on the canvas at exactly `time`. The pause calls off any shift of the
// player's, like any other, and the climb then goes on from its run-up.
pub fn Player.pause_to_see_greens(edit self, time: Int, places: [(F64, F64)]) -> List<Int> {
  @pause_at(time)
  wait(500ms)
  greens = places.map(((x, y)) => @tab.color_at(css("canvas"), x, y).g)
  @resume()
  greens
}

// Whether the bright edge of a step that's still to be taken is on the line. It's 10 ms wide.
pub fn Player.pause_to_see_step_on_line(edit self, time: Int) -> Bool {
  @pause_to_see_greens(time, [(639.0, 430.0), (640.0, 430.0)]).all(green => green > 190)
}

// Whether a flag's pole is on the line, above the figure's head.
pub fn Player.pause_to_see_flag_on_line(edit self, time: Int) -> Bool {
  @pause_to_see_greens(time, [(639.0, 345.0), (640.0, 345.0)]).all(green => green >= 240)
}

pub fn Player.read(self, selector: Str) -> Text { @tab.texts(css(selector)).join(" | ") }

// What the results say: the total, the steps, and how many shifts and stumbles the spiral has.
pub fn Player.figures(self) -> (Text, Text, Int, Int) {
  (shifts, stumbles) = (@tab.count(css(".landing")), @tab.count(css(".stumble")))
  (@read(".total b"), @tab.texts(css("dd"))[0], shifts, stumbles)
}

pub fn Player.footing(self) -> Int { @tab.count(css(".footing i:not(.lost)")) }

// The link without its site.
pub fn Player.copy_link(self) -> Text {
  @tab.click("Copy link")
  expect @read(".sharing [role=status]") == "Link copied."
  (site, some(packed)) = (@tab.copied() else "").cut('#') else panic("it has no fragment")
  expect site.starts_with("http") and site.split('/').list().size == 4 and site.ends_with("/")
  "/#{packed}"
}
