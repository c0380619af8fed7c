// The dialog that shows while a climb is paused.
import widgets/dialog
import ./game

pub view Pause() {
  <dialog.Dialog aria-label="Paused" on.close={game.resume()}>
    <div class="stack">
      <h2>"Paused"</h2>
      if not game.is_watching {
        <p class="muted">"You'll get a two-second run-up to find the beat again."</p>
      }
      <div class="row">
        <button class="primary" autofocus on.click={game.resume()}>"Resume"</button>
        <button on.click={game.start(game.current.mode, is_watching: game.is_watching)}>
          "Start over"
        </button>
        <button on.click={game.stop()}>"End the climb"</button>
      </div>
    </div>
  </dialog.Dialog>
}
