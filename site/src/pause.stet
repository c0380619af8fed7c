// The dialog that shows while a climb is paused.
import browser
import icons { Icon }
import widgets/dialog
import ./game
import ./settings { TimingDialog }

// A press that begins less than this many milliseconds into a pause is the player's last tap.
const settling_time = 500.0

fn is_last_tap(time_stamp: F64) -> Bool { time_stamp - game.pause_began < settling_time }

// A key that's still down from before the pause would otherwise end it by repeating.
fn ignore_stray_key(event: KeyEvent) {
  if event.repeat and event.key != "Tab" or event.key == " " and is_last_tap(event.time_stamp) {
    event.prevent_default()
  }
}

fn swallow(event: browser.Event) {
  event.prevent_default()
  event.stop_immediate_propagation()
}

pub view Pause() {
  // Whether the latest click or touch counts. One that began before the dialog opened doesn't.
  var is_meant = false
  var is_timing_open = false

  // These capture, so that they come before the buttons' handlers and the dialog's own. It's the
  // mousedown that would move the focus, and a click that's made by a key has a `detail` of 0.
  fn ignore_stray_presses(box: HTMLElement) {
    box.on_mousedown(event => if not @is_meant { swallow(event) }, capture: true)
    box.on_click(event => if not @is_meant and event.detail > 0 { swallow(event) }, capture: true)
  }

  <dialog.Dialog
    aria-label="Paused"
    on.close={game.resume()}
    on.keydown={ignore_stray_key(event)}
    on.pointerdown={@is_meant = not is_last_tap(event.time_stamp)}
    on.mount={ignore_stray_presses(element)}
  >
    <div class="stack">
      <h2>"Paused"</h2>
      if game.is_playing {
        <p class="muted">"You'll get a two-second run-up to find the beat again."</p>
      }
      <div class="row">
        <button class="primary" autofocus on.click={game.resume()}>"Resume"</button>
        <button on.click={game.start_over()}>"Start over"</button>
        <button on.click={game.stop()}>"End the climb"</button>
        if game.is_playing {
          <button on.click={@is_timing_open = true}><Icon name={icons.timer}/>"Timing"</button>
        }
      </div>
    </div>
  </dialog.Dialog>

  // This is outside the pause's dialog, which would stop a held key from moving the slider.
  if @is_timing_open { <TimingDialog on.close={@is_timing_open = false}/> }
}
