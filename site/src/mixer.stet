// The list of layers, which shows the trick behind the illusion: each one's pace, its ratio to the
// player's, and how loud it is.
import ./game
import ./layers { Layer, beat }
import ./rhythm { silent_above }

pub view Mixer() {
  <section class="mixer" aria-label="Layers">
    <h2>"Layers, in beats a minute"</h2>
    <ul>
      for layer in Layer.all { <Channel layer={layer}/> }
    </ul>
  </section>
}

view Channel(layer: Layer) {
  live stride = game.current.rhythm.ladder.stride(layer)
  live pace = game.current.rhythm.pace(layer, game.now).round().to_int_clamped()
  live percent = (100.0 * game.current.rhythm.loudness(layer, game.now)).round()

  if layer == :followed or F64(@pace) < silent_above {
    <li class="layer-{layer.name}">
      <span class="ratio">{ratio(@stride)}</span>
      <span class="level"><i style.width="{@percent}%"></i></span>
      <span class="pace">{@pace}</span>
    </li>
  }
}

fn ratio(stride: Int) -> Text {
  if stride == beat {
    "You"
  } else if stride < beat {
    "×{beat / stride}"
  } else {
    "÷{stride / beat}"
  }
}
