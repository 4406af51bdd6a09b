// Moves the satellite through one lap.
import icons { Icon }
import time
import ../clock
import ../orbit/ellipse { Ellipse }
import ../words/figures

const notches = 360

pub view Timeline(orbit: Ellipse) {
  <div class="timeline">
    <button class="small primary" on.click={clock.play_or_pause()}>
      <Icon name={if clock.is_playing { icons.pause } else { icons.play }}/>
      if clock.is_playing { "Pause" } else { "Fly a lap" }
    </button>
    <input
      type="range"
      aria-label="Time since the epoch"
      aria-valuetext={when(orbit, clock.laps)}
      min="0"
      max={notches}
      value={(clock.laps * F64(notches)).round().to_int_clamped(0, notches)}
      on.input={clock.stop_at(F64(value) / F64(notches))}
    />
    <span class="when">{when(orbit, clock.laps)}</span>
    <button class="small ghost" disabled={clock.laps == 0.0} on.click={clock.stop_at(0.0)}>
      "Back to epoch"
    </button>
  </div>
}

pub fn when(orbit: Ellipse, laps: F64) -> Text {
  // A tiny mean motion makes a lap longer than the calendar.
  too_late = "beyond the year 9999"
  later =
    orbit.epoch + (Duration.from_float_seconds(laps * orbit.period_seconds) else return too_late)
  if (later + 1s).ms() > time.max_millis { too_late } else { figures.utc(later) }
}
