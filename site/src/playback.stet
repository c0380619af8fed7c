// Makes a finished climb's moves again, each when its time comes.
import ./recording { Move, Recording }

pub type Playback { moves: List<Move>, next: Size = 0 }

pub fn Playback.new(finished: Recording) -> Playback { Playback { moves: finished.moves } }

// Brings `shown`, which began empty, up to `time`.
pub fn Playback.play(edit self, edit shown: Recording, time: Int) {
  while @moves.get(@next) is some(move) and move.time <= time {
    shown.make(move)
    @next += 1
  }

  // This brings no silence or end that the next move wouldn't, since that's later still.
  shown.advance(time)
}
