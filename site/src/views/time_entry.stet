// Where a time is typed, or taken from the clock, and the switch for local time.
import ../clock
import ../words/times

pub view TimeEntry(epoch: Moment) {
  // A page is never told that the device has changed zone, as it may after a flight.
  task follow_device {
    run while clock.zone != :utc

    loop {
      await sleep(1s)
      device = clock.device_zone()
      if device != clock.zone { clock.use_zone(device, epoch) }
    }
  }

  <form class="time-entry" on.submit={clock.choose_typed(epoch)}>
    <label for="time">"Time, {times.zone_name(clock.zone)}"</label>
    <input
      id="time"
      placeholder={times.written(times.nearest_second(epoch), clock.zone)}
      autocomplete="off"
      spellcheck="false"
      aria-invalid={clock.is_typed_refused}
      value={clock.typed}
      on.input={clock.type_time(value)}
    />
    <button class="small">"Show"</button>
    <button class="small" type="button" on.click={clock.choose_now(epoch)}>"Now"</button>
    <label class="local-time">
      <input
        type="checkbox"
        role="switch"
        checked={clock.zone != :utc}
        on.change={clock.use_zone(if checked { clock.device_zone() } else { :utc }, epoch)}
      />
      "Local time"
    </label>
    if clock.refusal is some(bad) {
      <p class="alert danger" role="alert">{times.describe(bad, epoch, clock.zone)}</p>
    }
  </form>
}
