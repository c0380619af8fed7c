// Puts the player's climb forward as a best, at each pause and at its end.
import ./saved { Best }
import ./session { Session }

// The latest best that this climb has set.
pub var best: Best? = none

pub fn start_afresh() { @best = none }

// A climb that isn't over is kept as if the player had stepped off.
pub fn keep(session: Session) {
  if session.climber is not :player { return }
  @best = saved.offer(session.stepped_off(), session.clocks.allowance, @best) else @best
}
