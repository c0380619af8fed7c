// What there is to hear, as plain data. speaker.stet turns it into sound.
import ./layers { Layer, Shift }
import ./rhythm { Rhythm }

// A drum's pitch is its pace, some six octaves up. So the layers' ratios are heard as chords too,
// and the pitch seems to rise for ever along with the beat.
const hertz_per_beat_a_minute = 1.4

// The other layers are a little quieter, so that the player can pick out their own.
const backing_level = 0.65

// A note starts at `bend` times its pitch and settles, as a drum's skin does. `snap` is the share
// of it that's the noise of the stick, and `pan` runs from -1 at the left to 1 at the right.
pub data Note {
  time: Int,
  pitch: F64,
  level: F64,
  seconds: F64,
  bend: F64 = 1.0,
  snap: F64 = 0.0,
  pan: F64 = 0.0,
}

table pan_of(layer: Layer) -> F64 {
  :half  => -0.4
  :third => 0.4
  else   => 0.0
}

// Every strike from `from` up to, but not including, `until`.
pub fn drums(rhythm: Rhythm, from: Int, until: Int) -> List<Note> {
  var notes = List<Note>()
  for layer in Layer.all {
    for strike in rhythm.beats(layer, from, until) {
      if rhythm.loudness(layer, strike.time) > 0.0 { notes.push(drum(rhythm, layer, strike.time)) }
    }
  }

  notes
}

// Slow layers are deep and ring on, and fast ones are high and dry. A drum's voice depends on its
// pace alone, or the ear would notice one layer taking another's place.
fn drum(rhythm: Rhythm, layer: Layer, time: Int) -> Note {
  pace = rhythm.pace(layer, time)
  depth = 150.0 / pace
  level = rhythm.loudness(layer, time) * (if layer == :followed { 1.0 } else { backing_level })
  Note {
    time,
    pitch: pace * hertz_per_beat_a_minute,
    level: 0.42 * level * depth.pow(0.25),
    seconds: 0.26 * depth.pow(0.75),
    bend: 1.0 + 0.6 * depth.sqrt(),
    snap: 0.5,
    pan: pan_of(layer),
  }
}

pub fn footfall(time: Int, pace: F64) -> Note {
  Note { time, pitch: 3.0 * pace * hertz_per_beat_a_minute, level: 0.05, seconds: 0.12 }
}

// A chord in tune with the new layer, which runs downward for a drop.
pub fn chime(time: Int, pace: F64, shift: Shift) -> List<Note> {
  harmonics = if shift == :up { [2.0, 3.0, 4.0] } else { [6.0, 5.0, 4.0] }
  List.filled_by(3, i => Note {
    time: time + 45 * i,
    pitch: harmonics[i] * pace * hertz_per_beat_a_minute,
    level: 0.11,
    seconds: 1.3,
  })
}

// Two notes that are a semitone apart, and so sound wrong.
pub fn scrape(time: Int) -> List<Note> {
  [185.0, 196.0].map(pitch => Note { time, pitch, level: 0.16, seconds: 0.3, bend: 1.3, snap: 1.0 })
}

pub fn fanfare(time: Int) -> List<Note> { run_of(time, [392.0, 494.0, 587.0, 784.0, 988.0]) }

pub fn tumble(time: Int) -> List<Note> { run_of(time, [494.0, 415.0, 349.0, 294.0, 247.0, 208.0]) }

fn run_of(time: Int, pitches: [F64]) -> List<Note> {
  List.filled_by(pitches.size, i => Note {
    time: time + 110 * i,
    pitch: pitches[i],
    level: 0.18,
    seconds: 1.0,
  })
}
