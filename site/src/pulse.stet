// The one clock that every layer is counted on. It speeds up smoothly, and for ever.
//
// Times are milliseconds since the climb's first beat, and a pace is in beats a minute.
import ./layers { beat }

// Every layer doubles its pace in this time.
pub const doubling_time = 15_000

pub const minute = 60_000.0
const growth = F64(2).ln() / F64(doubling_time)

// Tick 0 falls at `start`, when the followed layer is going at `pace`.
pub data Pulse { start: F64 = 0.0, pace: F64 }

pub fn Pulse.pace_at(self, time: Int) -> F64 { @pace * (growth * (F64(time) - @start)).exp() }

pub fn Pulse.time_of_pace(self, pace: F64) -> Int {
  (@start + (pace / @pace).ln() / growth).round().to_int_clamped()
}

// The ticks that have gone by at `time`, with the fraction of the next.
pub fn Pulse.ticks_at(self, time: Int) -> F64 {
  F64(beat) * (@pace_at(time) - @pace) / (growth * minute)
}

pub fn Pulse.time_of(self, tick: Int) -> Int { @time_of_pace(@pace_on(tick)) }

// A pace that grows exponentially with time gains the same amount on every beat.
pub fn Pulse.pace_on(self, tick: Int) -> F64 { @pace + growth * minute * F64(tick) / F64(beat) }

// The same pulse, counted afresh from `tick` in beats of `stride` ticks. Recounting at each shift
// keeps the numbers small, where one count from the start would overflow in a quarter of an hour.
pub fn Pulse.recounted(self, tick: Int, stride: Int) -> Pulse {
  // The new count starts when `tick` falls.
  claim result.start.round().to_int_clamped() == @time_of(tick)

  pace = @pace_on(tick)
  Pulse { start: @start + (pace / @pace).ln() / growth, pace: pace * F64(beat) / F64(stride) }
}
