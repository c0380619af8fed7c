// The line of advice under the stair. It teaches the game as it's played.
import ./climb { Climb }
import ./layers { Shift }
import ./shifting { recent_shift }
import ./tally { Fault }

pub type Tone = plain | up | half | third | warning
pub data Advice { text: Text, tone: Tone = :plain }

const shift_shown_for = 2200
const stumble_shown_for = 1200

table tone_of(shift: Shift) -> Tone {
  :up    => :up
  :half  => :half
  :third => :third
}

pub table spacing(shift: Shift) -> Str {
  :up    => "the faster layer"
  :half  => "every 2nd beat"
  :third => "every 3rd beat"
}

table complaint(fault: Fault) -> Str {
  :off_beat      => "Off the beat."
  :broken_stride => "You broke your stride."
  :silence       => "Keep tapping!"
}

table by_pace(pace: Int) -> Advice {
  0..=149   => Advice { text: "Tap as each step reaches the line." }
  150..=259 => Advice { text: "Faster steps earn more. Stay as long as you dare." }
  260..=519 => Advice { text: "Tiring? Tap every 2nd or 3rd beat to drop." }
  else      => Advice { text: "This layer is fading away. Drop now!", tone: :warning }
}

// `now` is behind `run_up_end` only after a pause. The count-in keeps time with the stair.
pub fn advice(
  climb: Climb,
  now: Int,
  run_up_end: Int = Int.min_value(),
  stair_delay: Int = 0,
) -> Advice {
  if now < stair_delay {
    return Advice { text: "Tap on the beat in {beats_to_go(climb, now - stair_delay)}…" }
  }

  if now < run_up_end { return Advice { text: "Find the beat, and tap along…" } }
  if shifting.needs(climb) is some(needs) {
    if needs.is_too_fast {
      return Advice { text: "Too fast to move up.", tone: :warning }
    }

    text = "Hold {spacing(needs.shift)} for {needs.times.size} more…"
    return Advice { text, tone: tone_of(needs.shift) }
  }

  // Of a shift and a stumble, only the later is news.
  latest = climb.tally.stumbles.last()
  since = max(now - shift_shown_for, latest?.time else 0)
  if recent_shift(climb.tally, since) is some((shift, _)) {
    return Advice {
      text: "Now on {spacing(shift)}. Your combo carries over.",
      tone: tone_of(shift),
    }
  }

  if latest is some(stumble) and now - stumble.time < stumble_shown_for {
    return Advice { text: complaint(stumble.fault), tone: :warning }
  }

  by_pace(climb.rhythm.pace(:followed, now).round().to_int_clamped())
}

// The count-in's last beat is 1, and the first step comes on the beat after it.
fn beats_to_go(climb: Climb, now: Int) -> Int { climb.rhythm.beats(:followed, now + 1, 1).size }
