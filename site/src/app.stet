// The page's screens, and the keys and touches that count as taps.
import router
import ./band
import ./climb { Climb }
import ./game
import ./ghost
import ./hud { Hud }
import ./pause { Pause }
import ./playback { Playback }
import ./recording { Recording }
import ./report
import ./results { Results }
import ./saved
import ./scene { Scene }
import ./speaker { Speaker, WebSpeaker }
import ./title { Title }

with Speaker = WebSpeaker {}

// No handler or task makes a tap of its own. Each is a person's, the ghost's or a recorded one.
claim never uses Climb.tap except [game.tap, ghost.play, Recording.of, Playback.play]

// Only a climb that the player is playing can change a best.
claim before saved.offer(_, _, _) { game.session.climber is :player }

// Enter and Tab are left for the buttons, and keys with a modifier for the browser.
fn press(event: KeyEvent) {
  if event.key == "Escape" and game.phase == :climbing {
    // Otherwise the same press would close the dialog that it opens.
    event.prevent_default()
    if not event.repeat { game.pause() }
  }

  is_drum = event.key.char_count() == 1 or event.key.starts_with("Arrow")
  if game.phase != :climbing or not is_drum or event.ctrl or event.meta or event.alt { return }
  event.prevent_default()
  if not event.repeat { game.tap(event.time_stamp) }
}

view Page() {
  <main
    class="dark"
    class.climbing={game.phase == :climbing}
    on.keydown={press(event)}
    on.pointerdown={if event.button == 0 { game.tap(event.time_stamp) }}
  >
    if game.phase != :results { <Scene/> }
    match game.phase {
      :title => <Title/>
      :climbing | :paused => <Hud/>
      :results => if report.latest is some(shown) {
        // One link may be opened straight after another.
        <Results key={router.fragment()} report={shown}/>
      }
    }
    if game.phase == :paused { <Pause/> }
  </main>
}
