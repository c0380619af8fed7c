// Which climb the player is racing.
import ./climb { Climb, Mode }
import ./saved
import ./session { Session }

// This is settled as a climb starts.
pub var current: Climb? = none

// A shared climb that takes the place of the kept one.
var challenge: Climb? = none

pub fn accept_challenge(shared: Climb) { @challenge = shared }

pub fn forget() { (@current, @challenge) = (none, none) }

// A ghost and a replay have no rival.
pub fn choose_for(session: Session) {
  @current = if session.climber is :player { rival_in(session.recording.climb.mode) } else { none }
}

fn rival_in(mode: Mode) -> Climb? {
  if @challenge is not none { return @challenge }
  saved.read_again()
  saved.kept(mode)?.recording.climb
}
