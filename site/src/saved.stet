// What the browser keeps between visits: the best scores, and the settings.
import json { Json }
import storage
import ./climb { Mode }

pub const least_delay = -100
pub const most_delay = 300

// How much later than the beat this player's taps arrive, in milliseconds.
pub type Delay = Int where least_delay <= it <= most_delay

data Settings { is_muted: Bool = false, delay: Delay = 0, holds_stair_back: Bool = false }
Settings is Json

data Bests { sprint: Int = 0, endless: Int = 0 }
Bests is Json

live settings = storage.slot("stair.settings", Settings {})
live bests = storage.slot("stair.bests", Bests {})

pub live is_muted = @settings.value.is_muted
pub live delay = @settings.value.delay
pub live holds_stair_back = @settings.value.holds_stair_back

pub fn toggle_sound() { @settings.change(it => it.is_muted = not it.is_muted) }

pub fn set_delay(wanted: Int) {
  allowed = wanted.clamp(least_delay, most_delay)
  @settings.change(it => it.delay = allowed)
}

pub fn hold_stair_back(is_held: Bool) { @settings.change(it => it.holds_stair_back = is_held) }

pub fn reset_timing() {
  @settings.change(it => (it.delay, it.holds_stair_back) = (0, false))
}

pub fn best(mode: Mode) -> Int {
  match mode {
    :sprint => @bests.value.sprint
    :endless => @bests.value.endless
  }
}

pub fn offer_score(mode: Mode, score: Int) {
  if score <= best(mode) { return }

  // Another tab may just have saved a higher one.
  @bests.change(it => match mode {
    :sprint => it.sprint = max(it.sprint, score)
    :endless => it.endless = max(it.endless, score)
  })
}
