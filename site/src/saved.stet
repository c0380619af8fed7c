// What the browser keeps between visits: the best scores, their climbs, and the settings.
import format
import json { Json }
import storage
import ./climb { Mode }
import ./packing
import ./recording { Recording }
import ./timing { Allowance, Delay, Timing, least_delay, most_delay }

// The timing settings are stored beside `is_muted`, with no object of their own.
data Settings { is_muted: Bool = false, timing: format.Flat<Timing> = format.Flat(Timing {}) }
Settings is Json

data Bests { sprint: Int = 0, endless: Int = 0 }
Bests is Json

// `delay` and `earlier_steps` are those of the Allowance that the climb ended with.
data Packed { climb: Text, delay: Delay = 0, earlier_steps: Size = 0 }
Packed is Json { is_saved = true }

pub data Kept { recording: Recording, allowance: Allowance }

// A best that a climb has set. `has_climb` is false if only its score could be stored.
pub data Best { score: Int, has_climb: Bool }

live settings = storage.slot("stair.settings", Settings {})
live bests = storage.slot("stair.bests", Bests {})

// Each mode's climb is stored apart from its score, so that one that doesn't fit can't cost a best.
const climb_keys = "stair.climb."
var stored_climbs = Mode.all.map(stored_climb)
live other_tabs = storage.watch(climb_keys, on.outside_change: read_climbs())
live kept_climbs = Mode.all.map(mode => opened(@stored_climbs[Int(mode)], mode, best(mode)))

pub live is_muted = @settings.value.is_muted
pub live timing = @settings.value.timing.value

pub fn toggle_sound() { @settings.change(it => it.is_muted = not it.is_muted) }

pub fn set_delay(wanted: Int) {
  allowed = wanted.clamp(least_delay, most_delay)
  @settings.change(it => it.timing.value.delay = allowed)
}

pub fn hold_stair_back(is_held: Bool) {
  @settings.change(it => it.timing.value.holds_stair_back = is_held)
}

pub fn reset_timing() { @settings.change(it => it.timing.value = Timing {}) }

pub fn best(mode: Mode) -> Int { @bests.value.of(mode) }

// The climb that set the mode's best, if that has one.
pub fn kept(mode: Mode) -> Kept? { @kept_climbs[Int(mode)] }

// Makes a finished climb its mode's best if it's good enough, or else returns none. `earlier` is
// the best that the same climb set at a pause.
pub fn offer(recording: Recording, allowance: Allowance, earlier: Best?) -> Best? {
  (mode, score, own) = (recording.climb.mode, recording.climb.tally.score, earlier?.score)
  packed = packing.pack(recording).map(climb => {
    json.encode(Packed { climb, delay: allowance.delay, earlier_steps: allowance.earlier_steps })
  })

  // Another tab may just have saved a higher one.
  read_again()
  if not replaces(score, best(mode), own) { return none }

  // The old climb goes first, since the new score may need its room.
  _ = Storage.set(:local, climb_key(mode), none)
  is_best = @bests.change(it => it.offer(mode, score, own))
  has_climb = is_best
    and not @bests.has_failed
    and packed is some(text)
    and Storage.set(:local, climb_key(mode), text)
  read_climbs()
  if is_best { Best { score, has_climb } } else { none }
}

// A tab that has been frozen may have missed another's saves.
pub fn read_again() {
  @bests.read_again()
  read_climbs()
}

fn read_climbs() { @stored_climbs = Mode.all.map(stored_climb) }

fn climb_key(mode: Mode) -> Text { "{climb_keys}{mode.name}" }

fn stored_climb(mode: Mode) -> Packed? {
  json.try_decode<Packed>(try Storage.get(:local, climb_key(mode)))
}

// Another tab or an older page may have saved a best without this climb.
fn opened(stored: Packed?, mode: Mode, best_score: Int) -> Kept? {
  claim if result is some(found) {
    found.recording.climb.mode == mode and found.recording.climb.tally.score == best_score
  }

  packed = try stored
  recording = try packing.unpack(packed.climb)
  if recording.climb.mode != mode or recording.climb.tally.score != best_score { return none }
  if packed.earlier_steps > recording.climb.tally.steps.size { return none }
  Kept {
    recording,
    allowance: Allowance { delay: packed.delay, earlier_steps: packed.earlier_steps },
  }
}

// A tie keeps the earlier climb. But any other climb has to beat a best to replace it, so one that
// still has the score `own` is this very climb, as it was at a pause.
fn replaces(score: Int, best_score: Int, own: Int?) -> Bool {
  score > best_score or score == best_score and own == score
}

fn Bests.of(self, mode: Mode) -> Int {
  match mode {
    :sprint => @sprint
    :endless => @endless
  }
}

fn Bests.offer(edit self, mode: Mode, score: Int, own: Int?) -> Bool {
  claim result == (score > old @of(mode) or score == old @of(mode) and own == some(score))

  // No best ever falls, and the other mode's stays as it was.
  claim every other: Mode {
    @of(other) == if other == mode { max(old @of(other), score) } else { old @of(other) }
  }

  if not replaces(score, @of(mode), own) { return false }
  match mode {
    :sprint => @sprint = score
    :endless => @endless = score
  }

  true
}
