// How a time is written for people, and why one was refused.
import time
import ../orbit/instant { Instant }
import ../orbit/time_limit { most_days }
import ../orbit/time_zone { TimeZone }
import ./figures
import ./typed_time { BadTime }

// A second as it would be typed. If the clocks show that time twice, its offset says which it is.
pub fn written(second: Int, zone: TimeZone) -> Text {
  wall_time = zone.wall_time(second)
  plain = date_and_time(wall_time)
  if zone.seconds_at(wall_time).size > 1 { "{plain} {zone.written_offset(second)}" } else { plain }
}

fn date_and_time(wall_time: Int) -> Text {
  iso = time.format_ms(Moment.from_seconds(wall_time))
  "{iso[..10]} {iso[11..19]}"
}

// The same, with "UTC" or "local" after it.
pub fn marked(second: Int, zone: TimeZone) -> Text { "{written(second, zone)} {zone.mark()}" }

// A refusal only marks a time that's local.
fn marked_if_local(second: Int, zone: TimeZone) -> Text {
  if zone == :utc { written(second, zone) } else { marked(second, zone) }
}

// The time that's shown, which a lap may have taken far from the epoch.
pub fn stamp(shown: Instant, epoch: Moment, zone: TimeZone) -> Text {
  second = if shown is :second(whole) { whole } else { nearest_second(epoch) }

  // A tiny mean motion makes a lap longer than the calendar.
  last = time.max_millis / 1000
  if second > last + 86_400 or zone.wall_time(second) > last { return "beyond the year 9999" }
  marked(second, zone)
}

pub fn nearest_second(epoch: Moment) -> Int { (epoch + 500ms).seconds() }

pub fn zone_name(zone: TimeZone) -> Text {
  if zone is :local(name) and not name.is_empty() { "{zone.mark()} ({name})" } else { zone.mark() }
}

pub fn from_epoch(seconds: F64) -> Text {
  if seconds == 0.0 { return "at the epoch" }
  length = if seconds.abs() < 1.0 { "less than 1 s" } else { figures.span(seconds.abs()) }
  "{length} {if seconds < 0.0 { "before" } else { "after" }} the epoch"
}

pub fn describe(bad: BadTime, epoch: Moment, zone: TimeZone) -> Text {
  match bad {
    :unreadable =>
      "Write the time as {marked_if_local(epoch.seconds(), zone)}. The seconds are optional."
    :no_such_time => "There’s no such time. Check the month, the day and the time of day."
    :skipped => "There’s no such local time. The clocks skip it as they go forward."
    :repeated(first, again) =>
      "That local time comes twice, as the clocks go back. {offer_both(first, again, zone)}"
    :unreadable_offset(wall_time) => {
      examples = zone.seconds_at(wall_time).map(second => zone.written_offset(second))
      "Write the offset after a space, in the form {examples.join(" or ")}."
    }
    :wrong_offset(wall_time) => describe_wrong_offset(zone.seconds_at(wall_time), epoch, zone)
    :too_far => describe_too_far(epoch, zone)
    :now_too_far(age) => {
      length = figures.span(age.abs().float_seconds())
      why = if age > 0s { "This set is {length} old" } else { "This set is dated {length} ahead" }
      "Now is over {most_days} days from the epoch. {why}, so paste a current one."
    }
  }
}

// `seconds` are those at which the clock shows what was typed. Only what would be taken is offered.
fn describe_wrong_offset(seconds: [Int], epoch: Moment, zone: TimeZone) -> Text {
  wrong = "That isn’t your clock’s offset at that time"
  match seconds.filter(second => time_limit.is_in_reach(second, epoch)) {
    [] => "{wrong}. {describe_too_far(epoch, zone)}"
    [_] if seconds.size == 1 => "{wrong}. Try leaving it out."
    [only] => "{wrong}. Type {written(only, zone)} instead."
    [first, again, ..] => "{wrong}, which comes twice. {offer_both(first, again, zone)}"
  }
}

fn offer_both(first: Int, again: Int, zone: TimeZone) -> Text {
  "Type {written(first, zone)} for the first, or {written(again, zone)} for the second."
}

fn describe_too_far(epoch: Moment, zone: TimeZone) -> Text {
  (first, last) = (time_limit.earliest(epoch), time_limit.latest(epoch))
  "That’s over {most_days} days from the epoch. Choose a time from "
    + "{written(first, zone)} to {marked_if_local(last, zone)}."
}
