// The drums as they stand between two shifts: how fast and how loud each layer is, when it strikes,
// and which beat a tap was meant for.
import math { pi }
import ./layers { Ladder, Layer, Shift, beat }
import ./pulse { Pulse, minute }

pub const opening_pace = 100.0

// A layer fades in from the first of these paces, and has faded away by the second.
const silent_below = 36.0
pub const silent_above = 720.0

// The player can shift only to a layer whose pace is between these.
const open_from = 45.0
const open_until = 480.0

// A slower layer that a shift brings in takes this long to reach its full loudness.
const entrance_time = 3000.0

// A tap may miss its beat by this share of the time between beats, up to a limit in milliseconds.
const window_share = 0.4
pub const widest_window = 130

// A miss of one whole window is still inside it, even if rounding has made it a hair more.
const window_edge = 1.0 + 1e-9

// `left` is the layer that the player was on before the last shift.
pub data Rhythm {
  pulse: Pulse = Pulse { pace: opening_pace },
  ladder: Ladder = Ladder {},
  left: Layer? = none,
}

pub data Beat { tick: Int, time: Int }

pub fn Rhythm.pace(self, layer: Layer, time: Int) -> F64 {
  @pulse.pace_at(time) * F64(beat) / F64(@ladder.stride(layer))
}

// The illusion rests on this curve. Loudness depends only on pace, so after each doubling every
// layer sounds just as the one above it did.
pub fn loudness_at(pace: F64) -> F64 {
  if not (silent_below < pace < silent_above) { return 0.0 }
  (pi * (pace / silent_below).ln() / (silent_above / silent_below).ln()).sin()
}

// From 0 to 1.
pub fn Rhythm.loudness(self, layer: Layer, time: Int) -> F64 {
  is_new = layer is :half | :third and @left is not none and @left != layer
  entered = if is_new { ((F64(time) - @pulse.start) / entrance_time).clamp(0.0, 1.0) } else { 1.0 }
  entered * loudness_at(@pace(layer, time))
}

// When the followed layer will have faded away.
pub fn Rhythm.fade_time(self) -> Int { @pulse.time_of_pace(silent_above) }

pub fn Rhythm.is_open(self, shift: Shift, time: Int) -> Bool {
  claim result == (45.0 <= @pace(shift.layer, time) <= 480.0)

  open_from <= @pace(shift.layer, time) <= open_until
}

// A layer strikes on the ticks that its stride divides, and the one pulse gives their times.
pub spec fn Rhythm.is_beat_of(self, layer: Layer, strike: Beat) -> Bool {
  strike.tick % @ladder.stride(layer) == 0 and strike.time == @pulse.time_of(strike.tick)
}

// A layer's beats from `from` up to, but not including, `until`.
pub fn Rhythm.beats(self, layer: Layer, from: Int, until: Int) -> List<Beat> {
  claim every found in result { from <= found.time < until and @is_beat_of(layer, found) }

  // None is played twice.
  claim every i in 1..result.size { result[i - 1].tick < result[i].tick }

  first = @nearest_count(layer, from)
  last = @nearest_count(layer, until)
  var found = List<Beat>()
  for count in first..=last {
    invariant if found.last() is some(latest) { latest.tick < count * @ladder.stride(layer) }

    next = @beat_of(layer, count)
    if from <= next.time < until { found.push(next) }
  }

  found
}

// The beat of the followed layer whose window `time` is inside, if any.
pub fn Rhythm.own_beat(self, time: Int) -> Beat? {
  claim if result is some(own) { @is_beat_of(:followed, own) }
  claim if result is some(own) and 1.0 <= @pace(:followed, time) <= 10_000.0 {
    (time - own.time).abs() <= 130
  }

  (own, error) = @nearest(:followed, time)
  if error <= window_edge { own } else { none }
}

// The one beat that a tap lands on, if any, going by its time alone. The slower layers need no
// search, since each of their beats is also one of the followed layer's.
pub fn Rhythm.landing(self, time: Int) -> Beat? {
  claim result == @own_beat(time)
    or result is some(faster) and @is_open(:up, time) and @is_beat_of(:one_up, faster)

  (own, own_error) = @nearest(:followed, time)
  (faster, faster_error) = @nearest(:one_up, time)
  if @is_open(:up, time) and faster_error <= window_edge and faster_error < own_error {
    return faster
  }

  if own_error <= window_edge { own } else { none }
}

// The rhythm once the player has made `shift` with a tap on `tick`, and what that tick is now
// called.
pub fn Rhythm.after(self, shift: Shift, tick: Int) -> (Rhythm, Int) {
  claim result.0.ladder == @ladder.after(shift) and result.0.left == @ladder.left_behind(shift)

  // The tap is on a beat of the layer that's now followed.
  claim if @can_shift_on(shift, tick) { result.1 % beat == 0 }

  stride = @ladder.stride(shift.layer)

  // Counting from a beat that both layers share keeps each of them in its place.
  into_beat = tick.floor_mod(beat)
  shifted = Rhythm {
    pulse: @pulse.recounted(tick - into_beat, stride),
    ladder: @ladder.after(shift),
    left: @ladder.left_behind(shift),
  }

  (shifted, into_beat * beat / stride)
}

// A drop can be made on any beat of the followed layer, and a move up on any of the faster one's.
pub spec fn Rhythm.can_shift_on(self, shift: Shift, tick: Int) -> Bool {
  tick % @ladder.stride(if shift == :up { :one_up } else { :followed }) == 0
}

// A layer's nearest beat, and how far off it is, where 1 is the edge of the layer's window.
fn Rhythm.nearest(self, layer: Layer, time: Int) -> (Beat, F64) {
  claim if result.1 <= window_edge and 1.0 <= @pace(layer, time) <= 10_000.0 {
    (time - result.0.time).abs() <= 130
  }

  nearest = @beat_of(layer, @nearest_count(layer, time))
  window = min(window_share * minute / @pace(layer, time), F64(widest_window))
  late = time - nearest.time
  proof misses_every_window(late, window)
  (nearest, F64(late).abs() / window)
}

fn Rhythm.nearest_count(self, layer: Layer, time: Int) -> Int {
  (@pulse.ticks_at(time) / F64(@ladder.stride(layer))).round().to_int_clamped()
}

fn Rhythm.beat_of(self, layer: Layer, count: Int) -> Beat {
  tick = count * @ladder.stride(layer)
  Beat { tick, time: @pulse.time_of(tick) }
}

proof fn misses_every_window(late: Int, window: F64) {
  require Int.min_value() <= late <= Int.max_value()
  claim if late.abs() > 130 and 1.0 <= window <= 130.0 { F64(late).abs() / window > window_edge }
}
