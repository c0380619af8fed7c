// Helps a page test to play in time.
import test_tabs { BrowserTab, css, open_blank_tab, wait }
import ./beats { time_of_beat }
import ./packing
import ./recording { Recording }

// `now` is the climb's time, as the test reckons it.
pub data Player { tab: BrowserTab, now: Int = -2700 }

// Opens the page and presses one of the title's buttons. Taps don't depend on frames, so a few will
// do. `delay` is the timing allowance that has been saved, and `is_held` holds the stair back by
// it. `kept` is a best that has been saved with its climb.
pub fn Player.starting(
  button: Str = "Sprint for 90 seconds",
  delay: Int = 0,
  is_held: Bool = false,
  kept: Recording? = none,
) -> Player {
  tab = open_blank_tab()
  if delay != 0 {
    tab.store(:local, "stair.settings", "\{\"delay\": {delay}, \"holds_stair_back\": {is_held}}")
  }

  if kept is some(recording) { save_best(tab, recording) }
  tab.visit("/")
  tab.set_frame_rate(4)
  tab.click(button)
  Player { tab }
}

// Saves it as another tab would.
pub fn save_best(tab: BrowserTab, recording: Recording) {
  (mode, score) = (recording.climb.mode.name, recording.climb.tally.score)
  packed = packing.pack(recording) else panic("it's too long")
  tab.store(:local, "stair.bests", "\{\"{mode}\": {score}}")
  tab.store(:local, "stair.climb.{mode}", "\{\"climb\": \"{packed}\"}")
}

pub fn Player.wait_until(edit self, time: Int) {
  wait(Duration.from_ms(time - @now))
  @now = time
}

pub fn Player.tap_on(edit self, beats: [F64], late: Int = 0) {
  for number in beats {
    @wait_until(time_of_beat(number) + late)
    @tab.press("space")
  }
}

// Taps those of the beats that are still to come.
pub fn Player.tap_along(edit self, beats: [F64], late: Int = 0) {
  now = @now
  @tap_on(beats.filter(number => time_of_beat(number) + late >= now), late: late)
}

// Pauses at `time` for longer than a silence takes, and resumes at the start of the run-up.
pub fn Player.pause_at(edit self, time: Int) {
  @wait_until(time)
  @tab.press("escape")
  wait(3s)
  @tab.press("escape")
  @now = time - 2000
}

// Clicks one of the pause's buttons, as soon as they can be clicked.
pub fn Player.choose(self, button: Str) {
  wait(500ms)
  @tab.click(button)
}

pub fn Player.step_off(self) {
  @tab.press("escape")
  @choose("End the climb")
}

pub fn Player.step_off_at(edit self, time: Int) {
  @wait_until(time)
  @step_off()
}

// Opens the title afresh.
pub fn Player.reload(self) {
  @tab.reload()
  @tab.set_frame_rate(4)
}

pub fn Player.start_again(edit self, button: Str = "Climb again") {
  @tab.click(button)
  @now = -2700
}

// The canvas at exactly `time`, as a pause keeps it. The climb then goes on from its run-up.
pub fn Player.colors_at(edit self, time: Int, places: [(F64, F64)]) -> List<Int> {
  @wait_until(time)
  @tab.press("escape")
  wait(500ms)
  greens = places.map(((x, y)) => @tab.color_at(css("canvas"), x, y).g)
  @tab.press("escape")
  @now = time - 2000
  greens
}

// Whether the bright edge of a step that's still to be taken is on the line. It's 10 ms wide.
pub fn Player.sees_step_on_line(edit self, time: Int) -> Bool {
  @colors_at(time, [(639.0, 430.0), (640.0, 430.0)]).all(green => green > 190)
}

// Whether a flag's pole is on the line, above the climber's head.
pub fn Player.sees_flag_on_line(edit self, time: Int) -> Bool {
  @colors_at(time, [(639.0, 345.0), (640.0, 345.0)]).all(green => green >= 240)
}

// Waits until `time`, with a frame shortly before it.
pub fn Player.glance_at(edit self, time: Int) {
  @wait_until(time - 20)
  @tab.set_frame_rate(60)
  @wait_until(time)
  @tab.set_frame_rate(4)
}

pub fn Player.read(self, selector: Str) -> Text { @tab.texts(css(selector)).join(" | ") }

// What the results say: the total, the steps, and how many shifts and stumbles the spiral has.
pub fn Player.figures(self) -> (Text, Text, Int, Int) {
  (shifts, stumbles) = (@tab.count(css(".landing")), @tab.count(css(".stumble")))
  (@read(".total b"), @tab.texts(css("dd"))[0], shifts, stumbles)
}

pub fn Player.footing(self) -> Int { @tab.count(css(".footing i:not(.lost)")) }
