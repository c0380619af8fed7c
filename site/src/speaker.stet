// Synthesizes notes with Web Audio. It's behind a port so that a test can listen in.
import browser
import random
import ./notes { Note }

pub port Speaker {
  // A browser allows sound only after a click or a key press, so call this from one.
  wake()

  // How long a sound takes to reach the ear, in milliseconds.
  latency() -> F64

  // `origin` is the browser's time when the note's clock read 0.
  play(note: Note, origin: F64)
}

pub data WebSpeaker {}

var rig: Rig? = none

// `offset` is the audio clock's lead on the browser's, in seconds, for the sound that's being
// heard.
data Rig { context: AudioContext, mix: GainNode, noise: AudioBuffer, offset: F64 = 0.0 }

const longest_latency = 0.5
const silence = 0.0005

pub WebSpeaker is Speaker {
  fn wake(self) { wake_rig() }
  fn latency(self) -> F64 { rig_latency() }
  fn play(self, note: Note, origin: F64) { play_on_rig(note, origin) }
}

fn wake_rig() {
  if @rig is none and window.supports("AudioContext") { @rig = Rig() }
  if @rig is some(rig) { resume(rig.context) }
}

fn rig_latency() -> F64 {
  if @rig is some(rig) and rig.context.state == :running { 1000.0 * rig.latency() } else { 0.0 }
}

fn play_on_rig(note: Note, origin: F64) {
  if edit @rig is some(rig) and rig.context.state == :running {
    rig.synchronize()
    due = (origin + F64(note.time)) / 1000.0 + rig.offset
    sound(rig.context, rig.mix, rig.noise, note, max(due, rig.context.current_time))
  }
}

action resume(context: AudioContext) {
  overlap if running

  // If the browser refuses, the climb goes on by sight.
  await context.resume() catch _ {}
}

fn Rig.new() -> Rig {
  context = AudioContext(latency_hint: :interactive)
  Rig { context, mix: stairwell(context), noise: dying_noise(context, 0.06, seed: 1) }
}

fn Rig.latency(self) -> F64 {
  stamp = @context.get_output_timestamp()
  (some(played), some(at)) = (stamp.context_time, stamp.performance_time) else return 0.0
  heard = played + (window.performance.now() - at) / 1000.0
  (@context.current_time - heard).clamp(0.0, longest_latency)
}

// The audio clock is read in jerks, so this follows it gently, unless it has really jumped.
fn Rig.synchronize(edit self) {
  error = @context.current_time - @latency() - window.performance.now() / 1000.0 - @offset
  @offset += if error.abs() > 0.03 { error } else { 0.05 * error }
}

// The node to play into. It adds a little echo, and keeps the loudest moments from clipping.
fn stairwell(context: BaseAudioContext) -> GainNode {
  mix = GainNode(context, gain: 0.8)
  limiter =
    DynamicsCompressorNode(context, threshold: -9, knee: 6, ratio: 12, attack: 0.002, release: 0.1)
  echo = ConvolverNode(context, buffer: dying_noise(context, 1.2, seed: 2))
  echo_level = GainNode(context, gain: 0.22)
  mix.connect(limiter)
  mix.connect(echo)
  echo.connect(echo_level)
  echo_level.connect(limiter)
  limiter.connect(context.destination)
  mix
}

fn dying_noise(context: BaseAudioContext, seconds: F64, seed: u64) -> AudioBuffer {
  var dice = random.new(seed)
  length = (seconds * context.sample_rate).to_int_clamped(1, 1_000_000)
  samples = List.filled_by(
    length,
    i => F32((2.0 * dice.float() - 1.0) * (1.0 - F64(i) / F64(length)).powi(5)),
  )
  buffer = context.create_buffer(1, length, context.sample_rate)
  buffer.copy_to_channel(Float32Array(samples), 0)
  buffer
}

fn sound(context: BaseAudioContext, mix: GainNode, noise: AudioBuffer, note: Note, at: F64) {
  if note.level <= silence { return }
  place = StereoPannerNode(context, pan: note.pan)
  place.connect(mix)

  skin = OscillatorNode(context, type: :triangle)
  skin.frequency.set_value_at_time(note.pitch * note.bend, at)
  skin.frequency.exponential_ramp_to_value_at_time(note.pitch, at + 0.1 * note.seconds)
  envelope = GainNode(context, gain: 0)
  envelope.gain.set_value_at_time(0, at)
  envelope.gain.linear_ramp_to_value_at_time(note.level, at + 0.002)
  envelope.gain.set_target_at_time(0, at + 0.002, note.seconds / 4.0)
  skin.connect(envelope)
  envelope.connect(place)
  skin.start(at)
  skin.stop(at + 2.0 * note.seconds)
  if note.snap == 0.0 { return }

  stick = AudioBufferSourceNode(context, buffer: noise)
  tone = BiquadFilterNode(context, type: :bandpass, frequency: 900.0 + 6.0 * note.pitch, q: 0.9)
  stick_level = GainNode(context, gain: 2.0 * note.level * note.snap)
  stick.connect(tone)
  tone.connect(stick_level)
  stick_level.connect(place)
  stick.start(at)
}
