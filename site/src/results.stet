// The screen at the end of a climb.
import fields
import icons { Icon }
import extra/data_table
import extra/zoomable { Zoomable }
import ./climb { Cause, Climb }
import ./formats { clock_text }
import ./game
import ./layers { Shift }
import ./offer { offer_for }
import ./pulse { doubling_time }
import ./race
import ./report { Report, Source }
import ./saved
import ./settings { TimingOffer }
import ./sharing { CopyLink }
import ./spiral { Spiral }
import ./summary

// A short climb is drawn on two turns of track, so that it still reads as a spiral.
const least_shown = 2 * doubling_time

table headline(source: Source, cause: Cause) -> Str {
  :ghost  | _        => "The ghost's climb"
  :shared | _        => "A shared climb"
  _       | :summit  => "You reached the summit"
  _       | :fell    => "You lost your footing"
  _       | :faded   => "Your layer faded away"
  _       | :stopped => "You stepped off"
}

table flight_name(began: Shift?) -> Str {
  none         => "Opening"
  some(:up)    => "Up a layer"
  some(:half)  => "Every 2nd"
  some(:third) => "Every 3rd"
}

data FlightRow { number: Int, flight: Text, pace: Text, steps: Int, points: Text }
FlightRow is fields.Fields

const flight_columns = [
  data_table.column("flight", "Flight", sortable: false, width: 96),
  data_table.column("pace", "Pace", sortable: false, width: 92, numeric: true),
  data_table.column("steps", "Steps", sortable: false, width: 60, numeric: true),
  data_table.column("points", "Points", sortable: false, width: 64, numeric: true),
]

table play_label(source: Source) -> Str {
  :played          => "Climb again"
  :ghost           => "Your turn"
  :kept or :shared => "Race it"
}

pub view Results(report: Report) {
  climb = report.recording.climb
  tally = climb.tally
  is_own = report.source is :played | :kept
  ending = climb.ending else return

  <section class="results">
    <figure>
      <Zoomable label={if report.source == :shared { "The shared climb" } else { "Your climb" }}>
        <Spiral
          steps={tally.steps}
          stumbles={tally.stumbles}
          until={max(ending.time, least_shown)}
        />
      </Zoomable>
      <figcaption>
        "A tile for each step, and a turn for each doubling of the beat. "
        "Hotter is faster, and pace is in beats a minute. Discs are shifts, and crosses are stumbles."
      </figcaption>
    </figure>
    <div class="report">
      <div>
        <p class="kicker">"{climb.mode.title} · {clock_text(ending.time)}"</p>

        // The focus goes here and not to a button, which a last tap on Space would press.
        <h1 tabindex="-1" autofocus>{headline(report.source, ending.cause)}</h1>
      </div>
      <div class="scores">
        <p class="total"><b>{tally.score.with_commas()}</b> " points"</p>
        if is_own { <Record report={report}/> }
      </div>
      if report.rival_score is some(rival_score) {
        margin = tally.score - rival_score
        <p class="verdict is-{race.standing(margin).name}">
          <Icon name={icons.flag}/>{race.verdict(margin)}
        </p>
      }
      <dl>
        <div><dt>"Steps"</dt><dd>{tally.steps.size.with_commas()}</dd></div>
        <div><dt>"Best combo"</dt><dd>{tally.best_combo.with_commas()}</dd></div>
        <div><dt>"Drops"</dt><dd>{summary.drops(tally.steps)}</dd></div>
        <div><dt>"Top pace"</dt><dd>{summary.top_pace(tally.steps)}</dd></div>
      </dl>
      <div class="row">
        <button class="primary" on.click={game.climb_from(report)}>
          {play_label(report.source)}
        </button>
        <button on.click={game.show_title()}>"Back to the title"</button>
      </div>
      if report.source != :ghost {
        <CopyLink recording={report.recording}>
          <button on.click={game.watch(report.recording)}>"Watch it"</button>
        </CopyLink>
      }
      if tally.steps.is_empty() {
        <p class="aside">
          "You took no steps. Press Space, or tap the screen, as each step reaches the line."
        </p>
      } else {
        <p class="aside">{summary.marvel(ending.time)}</p>
        if is_own and offer_for(tally, report.allowance) is some(offer) {
          <TimingOffer offer={offer}/>
        }
        <Flights climb={climb}/>
      }
    </div>
  </section>
}

view Record(report: Report) {
  live saved_best = saved.best(report.recording.climb.mode)

  // Another tab may have beaten it since.
  if report.best is some(best) and best.score >= @saved_best {
    <p class="record new">"A new best"</p>
    if not best.has_climb {
      <p class="unkept">"This climb couldn't be stored, so your best has no climb to race."</p>
    }
  } else if @saved_best > 0 {
    <p class="record">"Best: {@saved_best.with_commas()}"</p>
  }
}

view Flights(climb: Climb) {
  live rows = rows_of(summary.flights(climb.tally.steps))
  live table = data_table.table(@rows, row => "{row.number}", flight_columns, is_paged: false)

  <data_table.Table table={@table} label="Flights" cards={false} class="flights"/>
}

fn rows_of(flights: [summary.Flight]) -> List<FlightRow> {
  List.filled_by(flights.size, number => {
    flight = flights[number]
    FlightRow {
      number,
      flight: flight_name(flight.began),
      pace: "{flight.first_pace} → {flight.last_pace}",
      steps: flight.steps,
      points: flight.points.with_commas(),
    }
  })
}
