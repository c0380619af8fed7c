// The controls for sound and timing.
import icons { Icon }
import widgets/dialog
import ./offer { Offer }
import ./saved
import ./timing { Timing, least_delay, most_delay }

pub view SoundButton() {
  <button
    class="icon ghost"
    aria-label={if saved.is_muted { "Turn the sound on" } else { "Turn the sound off" }}
    on.click={saved.toggle_sound()}
  >
    <Icon name={if saved.is_muted { icons.volume_x } else { icons.volume_2 }}/>
  </button>
}

pub view TimingButton() {
  var is_open = false

  <button class="ghost" on.click={@is_open = true}><Icon name={icons.timer}/>"Timing"</button>
  if @is_open { <TimingDialog on.close={@is_open = false}/> }
}

pub view TimingDialog(on.close) {
  <dialog.Dialog class="timing" aria-label="Timing" on.close={on.close()}>
    <div class="stack">
      <h2>"Timing"</h2>
      <p class="muted">
        "If taps that feel right keep missing, raise this. "
        "Wireless headphones can need 100 to 200 ms."
      </p>
      <label>
        "Allow for a delay of {saved.timing.delay} ms"
        <input
          type="range"
          aria-label="Delay"
          min={least_delay}
          max={most_delay}
          value={Int(saved.timing.delay)}
          on.input={saved.set_delay(value)}
        />
      </label>
      <label>
        <input
          type="checkbox"
          checked={saved.timing.holds_stair_back}
          on.change={saved.hold_stair_back(checked)}
          aria-describedby="hold-hint"
        />
        "Hold the stair back too"
      </label>
      <small id="hold-hint" class="muted">
        "For headphones, so that the stair keeps time with what you hear."
      </small>
      <div class="row">
        <button class="primary" on.click={on.close()}>"Done"</button>
        <button disabled={saved.timing == Timing {}} on.click={saved.reset_timing()}>
          "Reset"
        </button>
      </div>
    </div>
  </dialog.Dialog>
}

pub view TimingOffer(offer: Offer) {
  <p class="offer muted">
    "Your taps ran {offer.lateness.abs()} ms {if offer.lateness > 0 { "late" } else { "early" }}. "
    if saved.timing.delay == offer.delay {
      "That's allowed for now."
    } else {
      <button class="link" on.click={saved.set_delay(offer.delay)}>"Allow for that"</button>
    }
  </p>
}
