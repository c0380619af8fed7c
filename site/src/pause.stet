// The dialog that shows while a climb is paused.
import widgets/dialog
import ./game

// A key that's still down from before the pause would otherwise end it by repeating.
fn ignore_repeat(event: KeyEvent) {
  if event.repeat and event.key != "Tab" { event.prevent_default() }
}

pub view Pause() {
  <dialog.Dialog aria-label="Paused" on.close={game.resume()} on.keydown={ignore_repeat(event)}>
    <div class="stack">
      <h2>"Paused"</h2>
      if not game.is_watching {
        <p class="muted">"You'll get a two-second run-up to find the beat again."</p>
      }
      <div class="row">
        <button class="primary" autofocus on.click={game.resume()}>"Resume"</button>
        <button on.click={game.start(game.current.mode, is_watching: game.is_watching)}>
          "Start over"
        </button>
        <button on.click={game.stop()}>"End the climb"</button>
      </div>
    </div>
  </dialog.Dialog>
}
