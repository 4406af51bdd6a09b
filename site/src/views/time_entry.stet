// Where a time is typed, or taken from the clock.
import ../clock
import ../words/times

pub view TimeEntry(epoch: Moment) {
  <form class="time-entry" on.submit={clock.choose_typed(epoch)}>
    <label for="time">"Time, UTC"</label>
    <input
      id="time"
      placeholder={times.written(times.nearest_second(epoch), clock.zone)}
      autocomplete="off"
      spellcheck="false"
      aria-invalid={clock.refusal is not none and clock.refusal is not some(:now_too_far(_))}
      value={clock.typed}
      on.input={clock.type_time(value)}
    />
    <button class="small">"Show"</button>
    <button class="small" type="button" on.click={clock.choose_now(epoch)}>"Now"</button>
    if clock.refusal is some(bad) {
      <p class="alert danger" role="alert">{times.describe(bad, epoch, clock.zone)}</p>
    }
  </form>
}
