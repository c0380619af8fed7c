// The two timing settings, which allow for a slow touch screen or slow headphones.
import json { Json }

pub const least_delay = -100
pub const most_delay = 300

// How much later than the beat this player's taps arrive, in milliseconds.
pub type Delay = Int where least_delay <= it <= most_delay

// What the Timing controls show.
pub data Timing { delay: Delay = 0, holds_stair_back: Bool = false }
Timing is Json

// The delay that a climb allows for. `earlier_steps` is how many of its steps came before it last
// resumed with a new one.
pub data Allowance { delay: Delay = 0, earlier_steps: Size = 0 }
