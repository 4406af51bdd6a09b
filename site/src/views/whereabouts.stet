// Kepler's equation, worked through from the mean anomaly to a position.
import fields
import extra/data_table
import ../orbit/kepler { Guess }
import ../orbit/orbit { Orbit }
import ../orbit/position { Position }
import ../words/figures { decimal, degrees, kilometers }
import ../words/times
import ./construction { Construction }
import ./summary { Figure }

pub view Whereabouts(orbit: Orbit, position: Position) {
  <section class="panel whereabouts" aria-label="The satellite’s position">
    <div class="stack">
      <h2>"Kepler’s equation"</h2>
      <p class="equation">
        <var class="mean">"M"</var>
        " = "
        <var class="eccentric">"E"</var>
        " − "
        <var>"e"</var>
        " sin "
        <var class="eccentric">"E"</var>
      </p>
      <p class="aside">
        "The lines give e, and with the time they give M. No formula gives E, so Newton’s method guesses until the two sides agree."
      </p>
      <Guesses guesses={position.guesses} eccentricity={orbit.at_epoch.eccentricity}/>
    </div>
    <div class="stack">
      <h2>"From time to place"</h2>
      <Construction eccentricity={orbit.at_epoch.eccentricity} position={position}/>
      <dl class="anomalies">
        <div class="mean"><dt>"Mean, M"</dt><dd>{degrees(position.mean_anomaly, 4)}</dd></div>
        <div class="eccentric">
          <dt>"Eccentric, E"</dt><dd>{degrees(position.eccentric_anomaly, 4)}</dd>
        </div>
        <div class="true"><dt>"True, ν"</dt><dd>{degrees(position.true_anomaly, 4)}</dd></div>
      </dl>
    </div>
    <Place position={position} is_flagged={orbit.passes_inside_earth}/>
  </section>
}

view Place(position: Position, is_flagged: Bool) {
  <div class="stack position">
    <h2>
      if position.seconds_after_epoch == 0.0 {
        "Approximate position "
      } else {
        "Approximate position, "
      }
      <span>{times.from_epoch(position.seconds_after_epoch)}</span>
    </h2>
    <dl class="figures">
      <Figure name="Above" value={figures.coordinates(position.latitude(), position.longitude())}/>
      <Figure name="x, toward the equinox" value={kilometers(position.point.x)}/>
      <Figure name="Altitude" value={kilometers(position.altitude())}/>
      <Figure name="y, 90° east of that" value={kilometers(position.point.y)}/>
      <Figure name="Speed" value="{decimal(position.speed, 2)} km/s"/>
      <Figure name="z, toward north" value={kilometers(position.point.z)}/>
    </dl>
    <p class="aside">
      "This is an ellipse of fixed size and shape around a sphere of radius R = 6,378.137 km, with μ = 398,600.4418 km³/s². "
      if is_flagged {
        "It passes inside the Earth, so it’s given neither drift nor decay. "
      } else {
        "The Earth’s bulge makes Ω and ω drift, and the decay field adds to M. "
      }
      "The lines were fitted for SGP4, which has more of the bulge and of drag, and the Moon and the Sun too. "
      "Expect to differ from it by ten kilometers or more, and by far more on a long ellipse or days from the epoch."
    </p>
  </div>
}

pub data GuessRow { number: Int, angle: Text, miss: Text }
pub GuessRow is fields.Fields

fn guess_row(number: Int, guess: Guess) -> GuessRow {
  GuessRow {
    number,
    angle: degrees(guess.angle.to_degrees(), 8),
    miss: degrees(guess.miss.to_degrees(), 8),
  }
}

view Guesses(guesses: [Guess], eccentricity: F64) {
  live room = kepler.guesses_needed(eccentricity)
  live rows = List.filled_by(guesses.size, index => guess_row(index + 1, guesses[index]))
  live columns = [
    data_table.column("number", "Guess", sortable: false),
    data_table.column("angle", "E", sortable: false, numeric: true),
    data_table.column("miss", "Off by", sortable: false, numeric: true),
  ]
  live table = data_table.table(@rows, row => "{row.number}", @columns, query: data_table.Query {
    page_size: kepler.most_guesses,
  })

  <data_table.Table
    table={@table}
    label="Newton’s guesses"
    class="guesses"
    style.--rows={@room}
    cards={false}
  />
}
