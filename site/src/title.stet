// The first screen.
import icons { Icon }
import ./climb { Mode }
import ./game
import ./saved
import ./settings { SoundButton, TimingButton }
import ./sharing

pub view Title() {
  <section class="title">
    if sharing.is_link_damaged {
      <p class="alert danger" role="alert">"That link is damaged."</p>
    }
    <h1>"The Endless " <em>"Accelerating"</em> " Stair"</h1>
    <p class="lead">"The beat never gives out. Your finger will."</p>
    <ol>
      <li><b>"Tap on the beat"</b> " to climb. Use Space, any letter, or the screen."</li>
      <li><b>"Stay fast"</b> " while you can, since faster steps earn more."</li>
      <li>
        <b>"Drop"</b>
        " by tapping every "
        <b class="half">"2nd"</b>
        " or "
        <b class="third">"3rd"</b>
        " beat, four taps running. Your combo comes too."
      </li>
    </ol>
    <div class="modes">
      <button class="primary" autofocus on.click={game.start(:sprint)}>
        "Sprint for 90 seconds"
      </button>
      <button on.click={game.start(:endless)}>"Climb endlessly"</button>
      for mode in Mode.all { <Best mode={mode}/> }
    </div>
    <div class="row extras">
      <button class="ghost" on.click={game.start(:sprint, climber: :ghost)}>
        <Icon name={icons.ear}/>"Watch and listen"
      </button>
      <TimingButton/>
      <SoundButton/>
    </div>
  </section>
}

view Best(mode: Mode) {
  live words = "Best: {saved.best(mode).with_commas()}"

  <p class="best">
    if saved.kept(mode) is not none {
      <button class="link" title="See this climb" on.click={game.show_kept(mode)}>{@words}</button>
    } else if saved.best(mode) > 0 {
      {@words}
    }
  </p>
}
