// How a time is written for people, and why one was refused.
import time
import ../orbit/instant { BadTime, Instant, most_days }
import ../orbit/time_zone { TimeZone }
import ./figures

pub fn stamp(shown: Instant, epoch: Moment, zone: TimeZone) -> Text {
  second = if shown is :second(whole) { whole } else { nearest_second(epoch) }

  // A tiny mean motion makes a lap longer than the calendar.
  last = time.max_millis / 1000
  if second > last + 86_400 or zone.reading(second) > last { return "beyond the year 9999" }
  "{written(second, zone)} {if zone == :utc { "UTC" } else { "local" }}"
}

pub fn nearest_second(epoch: Moment) -> Int { (epoch + 500ms).seconds() }

// A second as it would be typed. If the clocks show that time twice, its offset says which it is.
pub fn written(second: Int, zone: TimeZone) -> Text {
  reading = zone.reading(second)
  plain = figures.utc(Moment.from_seconds(reading)).replace(" UTC", "")
  if zone.seconds_at(reading).size > 1 { "{plain} {zone.written_offset(second)}" } else { plain }
}

pub fn zone_name(zone: TimeZone) -> Text {
  :local(name) = zone else return "UTC"
  if name.is_empty() { "local" } else { "local ({name})" }
}

pub fn from_epoch(seconds: F64) -> Text {
  if seconds == 0.0 { return "at the epoch" }
  length = if seconds.abs() < 1.0 { "less than 1 s" } else { figures.span(seconds.abs()) }
  "{length} {if seconds < 0.0 { "before" } else { "after" }} the epoch"
}

pub fn describe(bad: BadTime, epoch: Moment, zone: TimeZone) -> Text {
  label = if zone == :utc { "" } else { " local" }
  match bad {
    :unreadable =>
      "Write the time as {written(epoch.seconds(), zone)}{label}. The seconds are optional."
    :no_such_time => "There’s no such time. Check the month, the day and the time of day."
    :skipped => "There’s no such local time. The clocks skip it as they go forward."
    :repeated(first, again) => "That local time comes twice, as the clocks go back. "
      + "Type {written(first, zone)} for the first, or {written(again, zone)} for the second."
    :wrong_offset => "That isn’t your clock’s offset at that time. Try leaving it out."
    :too_far => "That’s over {most_days} days from the epoch. Choose a time from "
      + "{written(instant.earliest(epoch), zone)} to {written(instant.latest(epoch), zone)}{label}."
    :now_too_far(age) => {
      length = figures.span(age.abs().float_seconds())
      why = if age > 0s { "This set is {length} old" } else { "This set is dated {length} ahead" }
      "Now is over {most_days} days from the epoch. {why}, so paste a current one."
    }
  }
}
