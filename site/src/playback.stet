// Makes a finished climb's moves again, each when its time comes.
import ./recording { Move, Recording }

pub type Playback { moves: List<Move>, next: Size = 0 }

pub fn Playback.new(finished: Recording) -> Playback { Playback { moves: finished.moves } }

pub fn Playback.rewound(self) -> Playback { Playback { moves: @moves } }

// Brings `shown`, which began empty, up to `time`.
pub fn Playback.play(edit self, edit shown: Recording, time: Int) {
  while @moves.get(@next) is some(move) and @is_due(move, time) {
    shown.make(move)
    @next += 1
  }

  // This brings no silence or end that the next move wouldn't, since that's later still.
  shown.advance(time)
}

// A step in a run-up's last moments is earlier than its pause, and doesn't wait for it.
fn Playback.is_due(self, move: Move, time: Int) -> Bool {
  move.time <= time
    or move.kind == :pause and @moves.get(@next + 1) is some(step) and step.time <= time
}
