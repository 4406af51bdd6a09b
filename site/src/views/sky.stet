// The site, and where to point an antenna from it.
import ../forecast
import ../observer
import ../orbit/orbit { Orbit }
import ../orbit/position { Position }
import ../orbit/site { Angle, Look }
import ../tle/element_set { ElementSet }
import ../words/figures { decimal, degrees, kilometers }
import ./chart { Chart }
import ./pass_list { PassList }
import ./summary { Figure }

table wording(angle: Angle) -> (Str, Str) {
  :latitude         => ("Latitude", "North is positive")
  :longitude        => ("Longitude", "East is positive")
  :lowest_elevation => ("Lowest elevation", "For a pass")
}

pub view Sky(set: ElementSet, orbit: Orbit, position: Position) {
  is_flagged = orbit.passes_inside_earth

  <section class="panel sky" aria-label="Your site">
    <div class="stack">
      <h2>"From your site"</h2>
      <div class="entries">
        for angle in Angle.all { <Entry angle={angle}/> }
      </div>
      for angle in Angle.all if observer.is_bad(angle) {
        <p class="alert danger" role="alert">
          "{wording(angle).0} has to be a number of degrees from {decimal(angle.least, 0)} to {decimal(angle.most, 0)}."
        </p>
      }
      if not is_flagged and observer.place is some(place) {
        <LookAngles look={place.look(position)}/>
      }
    </div>
    if is_flagged {
      <p class="why">"This orbit passes inside the Earth, so it has no passes or look angles."</p>
    } else if observer.place is none {
      <p class="why">
        "Type a latitude and a longitude, in decimal degrees, to see where to point and when."
      </p>
    } else if forecast.wanted is not none {
      <PassList orbit={orbit} failed_checks={set.failed_checks()}/>
    }
  </section>
}

// This is a text field, since a phone's keypad for decimals may have no minus sign.
view Entry(angle: Angle) {
  (name, hint) = wording(angle)

  <label>
    {name}
    <input
      aria-label={name}
      aria-describedby="hint-{angle.name}"
      aria-invalid={observer.is_bad(angle)}
      autocomplete="off"
      value={observer.typed(angle)}
      on.input={observer.enter(angle, value)}
    />
    <small id="hint-{angle.name}">{hint}</small>
  </label>
}

view LookAngles(look: Look) {
  <dl class="look">
    <Figure name="Azimuth" value={figures.azimuth(look.azimuth)} source="north through east"/>
    <Figure
      name="Elevation"
      value={degrees(look.elevation, 1)}
      source={if look.elevation < 0.0 { "below the horizon" } else { "above the horizon" }}
    />
    <Figure name="Range" value={kilometers(look.range)}/>
  </dl>
  <Chart look={look}/>
  <p class="aside">
    "Choose a pass to draw its track, which starts at the small ring. The rim is the horizon, and the dashes are your lowest elevation. "
    "The site is at sea level on WGS 84’s ellipsoid, and refraction is ignored."
  </p>
}
