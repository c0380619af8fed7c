// The page's screens, and the keys and touches that count as taps.
import ./band
import ./game
import ./hud { Hud }
import ./scene { Scene }
import ./speaker { Speaker, WebSpeaker }
import ./title { Title }

with Speaker = WebSpeaker {}

// Enter and Tab are left for the buttons, and keys with a modifier for the browser.
fn press(event: KeyEvent) {
  is_drum = event.key.char_count() == 1 or event.key.starts_with("Arrow")
  if game.phase != :climbing or not is_drum or event.ctrl or event.meta or event.alt { return }
  event.prevent_default()
  if not event.repeat { game.tap(event.time_stamp) }
}

view Page() {
  <main
    class="dark"
    class.climbing={game.phase == :climbing}
    on.keydown={press(event)}
    on.pointerdown={if event.button == 0 { game.tap(event.time_stamp) }}
  >
    <Scene/>
    match game.phase {
      :title => <Title/>
      :climbing => <Hud/>
      :results => <button on.click={game.show_title()}>"Back to the title"</button>
    }
  </main>
}
