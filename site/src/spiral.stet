// Draws the whole climb as a spiral, with a tile for each step.
import ./coil
import ./colors { heat }
import ./layers { Shift }
import ./tally { Scored, Step, Stumble }

table sign(shift: Shift) -> Str {
  :up    => "↑"
  :half  => "2"
  :third => "3"
}

// The picture has room for the climb up to the time `until`.
pub view Spiral(steps: List<Scored>, stumbles: List<Stumble>, until: Int) {
  live extent = coil.extent(until)

  <svg
    class="spiral"
    viewBox="{-@extent} {-@extent} {2.0 * @extent} {2.0 * @extent}"
    role="img"
    aria-label="The climb as a spiral of {steps.size.with_noun("step", "steps")}"
  >
    <path class="track" d={coil.path(0, until)}/>
    for i, scored in steps key i { <Tile step={scored.step}/> }
    for i, stumble in stumbles key i {
      spot = coil.spot_at(stumble.time)
      <path class="stumble" d="M{spot.x} {spot.y}m-2.5 -2.5l5 5m-5 0l5 -5"/>
    }
    for i, scored in steps key i {
      if scored.step.shift is some(shift) { <Landing shift={shift} time={scored.step.time}/> }
    }
  </svg>
}

view Tile(step: Step) {
  color = heat(F64(step.pace))

  <path
    class="tile"
    d={coil.step_path(step)}
    stroke="rgb({color.r.round()} {color.g.round()} {color.b.round()})"
    stroke-width={coil.step_width(step)}
  />
}

view Landing(shift: Shift, time: Int) {
  spot = coil.spot_at(time)

  <g class="landing to-{shift.name}" transform="translate({spot.x} {spot.y})">
    <circle r="6.5"/>
    <text y="3">{sign(shift)}</text>
  </g>
}
