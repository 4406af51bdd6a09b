// The site's sky, with the satellite and the track of the pass that's chosen.
import ../clock
import ../forecast
import ../observer
import ../orbit/passes { Pass, Search }
import ../orbit/site { Look }
import ../picture/sky_chart { place, ring }

pub view Chart(look: Look) {
  <svg class="chart" viewBox="-120 -120 240 240" role="img" aria-label="The sky, with north up">
    <circle class="horizon" r={ring(0.0)}/>
    <path class="grid" d="M-100 0H100M0 -100V100"/>
    for elevation in [30, 60] {
      <circle class="grid" r={ring(F64(elevation))}/>
      <text class="height" x="10" y={-ring(F64(elevation)) - 6.0}>"{elevation}°"</text>
    }
    if observer.lowest_elevation is some(lowest) { <circle class="lowest" r={ring(lowest)}/> }
    <text class="compass" y="-110">"N"</text>
    <text class="compass" x="110">"E"</text>
    <text class="compass" y="110">"S"</text>
    <text class="compass" x="-110">"W"</text>
    <ChosenTrack/>
    if look.elevation >= 0.0 {
      <circle class="in-sky" cx={place(look).x} cy={place(look).y} r="4"/>
    }
  </svg>
}

view ChosenTrack() {
  if forecast.wanted is not none and forecast.found is some(found) {
    if found.passes.first_where(clock.is_in_chosen) is some(pass) {
      <Track search={found.search} pass={pass}/>
    }
  }
}

view Track(search: Search, pass: Pass) {
  start = place(search.look(pass.first))

  <g class.outdated={forecast.is_outdated}>
    <path class="track" d={sky_chart.track(search, pass)}/>
    <circle class="start" cx={start.x} cy={start.y} r="2.5"/>
  </g>
}
