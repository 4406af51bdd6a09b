// Chooses a time, and moves the satellite through one lap from there.
import icons { Icon }
import ../clock
import ../orbit/instant { Instant }
import ../words/times
import ./time_entry { TimeEntry }

const notches = 360

pub view Timeline(epoch: Moment, shown: Instant) {
  start = if clock.start == :epoch {
    "the epoch"
  } else {
    times.stamp(clock.start, epoch, clock.zone)
  }

  <div class="timeline">
    <button class="small primary" on.click={clock.play_or_pause()}>
      <Icon name={if clock.is_playing { icons.pause } else { icons.play }}/>
      if clock.is_playing { "Pause" } else { "Fly a lap" }
    </button>
    <input
      type="range"
      aria-label="Time since {start}"
      aria-valuetext={times.stamp(shown, epoch, clock.zone)}
      min="0"
      max={notches}
      value={(clock.laps * F64(notches)).round().to_int_clamped(0, notches)}
      on.input={clock.stop_at(F64(value) / F64(notches))}
    />
    <p class="shown">
      <span class="when">{times.stamp(shown, epoch, clock.zone)}</span>
      <span class="from-epoch">{times.from_epoch(shown.seconds_after(epoch))}</span>
    </p>
    <button class="small ghost" disabled={shown == :epoch} on.click={clock.back_to_epoch()}>
      "Back to epoch"
    </button>
    <TimeEntry epoch={epoch}/>
  </div>
}
