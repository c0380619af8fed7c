// When the results offer to correct a habit of tapping late or early.
import ./tally { Tally }
import ./timing { Allowance, Delay, least_delay, most_delay }

// With fewer steps, or a smaller error, the average says little.
const steps_to_judge = 12
const noticeable = 20

// The taps ran `lateness` milliseconds late on average, and `delay` would allow for that.
pub data Offer { lateness: Int, delay: Delay }

// Only the steps that were taken with the climb's last allowance can show a habit.
pub fn offer_for(tally: Tally, allowance: Allowance) -> Offer? {
  steps = tally.steps.size - allowance.earlier_steps
  lateness = tally.lateness(after: allowance.earlier_steps)
  delay = (allowance.delay + lateness).clamp(least_delay, most_delay)
  if steps < steps_to_judge or lateness.abs() < noticeable or delay == allowance.delay {
    return none
  }

  Offer { lateness, delay }
}
