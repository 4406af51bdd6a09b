// The time that's shown, from the one that was chosen to a lap after it.
import browser
import locale
import ./orbit/instant { Instant }
import ./orbit/passes { Pass }
import ./orbit/time_zone { TimeZone }
import ./words/times
import ./words/typed_time { BadTime }

const milliseconds_a_lap = 12_000.0
const longest_frame = 250.0

pub var zone = TimeZone.utc
pub var typed = ""
pub var refusal: BadTime? = none
pub var chosen = Instant.epoch
pub var laps = 0.0
pub var is_playing = false

// Choosing a pass moves the lap's start to its highest second, but the list still starts at
// `chosen`.
var pass_second: Int? = none

pub live start: Instant = if @pass_second is some(second) { :second(second) } else { @chosen }
pub live is_typed_refused = @refusal is some(bad) and bad is not :now_too_far(_)

pub fn type_time(text: Str) { @typed = text }

type InBox = taken(second: Int) | refused(BadTime)

// What would become of the box's text, if it were shown now.
fn read_box(epoch: Moment) -> InBox {
  second = typed_time.read(@typed, epoch, @zone) catch bad { return :refused(bad) }
  :taken(second)
}

pub fn choose_typed(epoch: Moment) {
  match read_box(epoch) {
    :taken(second) => choose(:second(second))
    :refused(bad) => @refusal = bad
  }
}

pub fn choose_now(epoch: Moment) {
  second = typed_time.accept_now(Clock.now(), epoch) catch bad {
    @refusal = bad
    return
  }

  @typed = times.written(second, @zone)
  choose(:second(second))
}

// This asks the browser itself, since `locale.zone_name` lags behind a device that has moved.
pub fn device_zone() -> TimeZone {
  name = DateTimeFormat("en").resolved_options().get("timeZone")?.as_text() else ""
  :local(if locale.utc_offset(Moment.epoch(), name) is none { "" } else { name })
}

// Only the chosen time is rewritten. Other text may have been typed with the new zone in mind.
pub fn use_zone(next: TimeZone, epoch: Moment) {
  if @chosen is :second(second) and read_box(epoch) == :taken(second) {
    @typed = times.written(second, next)
  }

  @zone = next
  if @is_typed_refused and @refusal is some(bad) and read_box(epoch) != :refused(bad) {
    @refusal = none
  }
}

pub fn back_to_epoch() {
  @typed = ""
  choose(:epoch)
}

fn choose(time: Instant) {
  @chosen = time
  @pass_second = none
  @refusal = none
  stop_at(0.0)
}

pub fn choose_pass(highest: Int) {
  choose(@chosen)
  @pass_second = highest
}

// A slider may have moved the pass since it was chosen.
pub fn is_in_chosen(pass: Pass) -> Bool { @pass_second is some(second) and pass.has(second) }

pub fn stop_at(lap: F64) {
  @laps = lap
  @is_playing = false
}

pub fn play_or_pause() {
  if @laps == 1.0 { @laps = 0.0 }
  @is_playing = not @is_playing
}

task fly {
  run while @is_playing

  var last_frame = await Window.next_frame()
  while @laps < 1.0 {
    now = await Window.next_frame()

    // A hidden tab gets no frames, and shouldn't leap ahead when it's shown again.
    @laps = min(@laps + min(now - last_frame, longest_frame) / milliseconds_a_lap, 1.0)
    last_frame = now
  }

  @is_playing = false
}
