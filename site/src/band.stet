// Plays the drums a little ahead of time, and the other notes as things happen.
import browser
import ./game
import ./notes { Note }
import ./saved
import ./speaker { Speaker }

// The drums are handed over this far ahead, so that a busy page doesn't make them stumble.
const look_ahead = 130.0

live step_count = game.current.tally.steps.size
live stumble_count = game.current.tally.stumbles.size
live cause = game.current.ending?.cause
live origin = game.stopwatch.origin
live is_heard = game.phase == :climbing

fn play(notes: [Note]) {
  if saved.is_muted { return }
  for note in notes { Speaker.play(note, @origin) }
}

fn clock(ahead: F64 = 0.0) -> Int { game.stopwatch.time_at(window.performance.now() + ahead) }

task drum {
  run while @is_heard and @cause is none
  restart on @origin

  var played_until = clock()
  loop {
    // Strikes that are already too late are left out, since they'd mislead the player.
    latency = Speaker.latency()
    from = max(played_until, clock(latency))
    until = min(clock(latency + look_ahead), game.current.limit().time)
    play(notes.drums(game.current.rhythm, from, until))
    played_until = max(from, until)

    // A browser holds back timers while a finger is down, and frames while it's slow to draw.
    await race(() => await sleep(40ms), () => { _ = await Window.next_frame() })
  }
}

task step {
  restart on @step_count

  if not @is_heard { return }
  last = game.current.tally.steps.last()?.step else return
  pace = F64(last.pace)
  play(
    if last.shift is some(shift) {
      notes.chime(clock(), pace, shift)
    } else {
      [notes.footfall(clock(), pace)]
    }
  )
}

task stumble {
  restart on @stumble_count

  if @is_heard and @stumble_count > 0 { play(notes.scrape(clock())) }
}

task finish {
  restart on @cause

  match @cause {
    some(:summit) => play(notes.fanfare(clock()))
    some(:fell | :faded) => play(notes.tumble(clock()))
    else => {}
  }
}
