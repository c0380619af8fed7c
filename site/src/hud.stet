// The figures and the advice that show over the stair during a climb.
import icons { Icon }
import ./coach
import ./formats { clock_text }
import ./game
import ./mixer { Mixer }
import ./pulse { doubling_time }
import ./race
import ./rivals
import ./settings { SoundButton }
import ./spiral { Spiral }
import ./tally { Scored, full_footing, multiplier }

pub view Hud() {
  <div class="hud">
    <Score/>
    // A press on a button isn't also a step.
    <div class="corner" on.pointerdown={event.stop_propagation()}>
      <Timer/>
      <SoundButton/>
      <button class="icon ghost" aria-label="Pause" title="Pause (Esc)" on.click={game.pause()}>
        <Icon name={icons.pause}/>
      </button>
    </div>
    match game.session.climber {
      :player => {}
      :ghost => <p class="watching">
        "A ghost is climbing. "
        <button class="primary" on.click={game.start(:sprint)}>"Your turn"</button>
      </p>
      :replay(_) => <p class="watching">
        "A replay. " <button on.click={game.stop()}>"Back to the results"</button>
      </p>
    }
    <Mixer/>
    <Progress/>
    <Advice/>
  </div>
}

view Score() {
  live score = game.current.tally.score
  live combo = game.current.tally.combo
  live footing = game.current.tally.footing

  <div class="tally">
    <div class="standing">
      <p class="score" aria-label="Score">{@score.with_commas()}</p>
      if rivals.current is some(rival) { <Lead score={@score} rival={rival.tally.steps}/> }
    </div>
    <p class="combo"><b key={multiplier(@combo)}>"×{multiplier(@combo)}"</b> " combo {@combo}"</p>
    <div class="footing" role="img" aria-label="{@footing} of {full_footing} footholds">
      for foothold in 0..full_footing {
        <i class.lost={foothold >= @footing} style.height="{8 + 3 * foothold}px"></i>
      }
      <span>"footing"</span>
    </div>
  </div>
}

view Lead(score: Int, rival: List<Scored>) {
  live latest = game.current.tally.steps.last()?.step.time
  live points = race.lead(score, @latest, rival)

  <p class="lead">
    <Icon name={icons.flag}/>
    <span class="sr-only">"Your lead: "</span>
    <b class="is-{race.standing(@points).name}">{race.lead_text(@points)}</b>
  </p>
}

view Timer() {
  live elapsed = max(game.current.ending?.time else game.session.clocks.reached, 0)

  // A countdown rounds up, so that it reaches 0:00 only at the end.
  live shown = if game.current.mode.length is some(length) {
    length - @elapsed + 999
  } else {
    @elapsed
  }

  <p role="timer">{clock_text(@shown)}</p>
}

// The spiral so far. A sprint's has room up to the summit, and an endless one's grows by turns.
view Progress() {
  live steps = game.current.tally.steps
  live stumbles = game.current.tally.stumbles
  live until = game.current.mode.length
    else (max(game.session.clocks.reached, 0) / doubling_time + 2) * doubling_time

  <div class="progress"><Spiral steps={@steps} stumbles={@stumbles} until={@until}/></div>
}

view Advice() {
  live clocks = game.session.clocks
  live advice =
    coach.advice(game.current, game.now, @clocks.run_up_end(), stair_delay: @clocks.stair_delay)
  live stumbles = game.current.tally.stumbles.size

  if @stumbles > 0 { <div class="jolt" key={@stumbles}></div> }
  if game.phase == :climbing and game.current.ending is none {
    <p class="advice tone-{@advice.tone.name}">{@advice.text}</p>
  }
}
