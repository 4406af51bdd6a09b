// How a time is written for people, and why one was refused.
import time
import ../orbit/instant { BadTime, Instant, most_days }
import ./figures

pub fn stamp(shown: Instant, epoch: Moment) -> Text {
  :second(second) = shown else return figures.utc(epoch)

  // A tiny mean motion makes a lap longer than the calendar.
  if second > time.max_millis / 1000 { "beyond the year 9999" } else { "{written(second)} UTC" }
}

// A second as it would be typed.
pub fn written(second: Int) -> Text { figures.utc(Moment.from_seconds(second)).replace(" UTC", "") }

pub fn from_epoch(seconds: F64) -> Text {
  if seconds == 0.0 { return "at the epoch" }
  length = if seconds.abs() < 1.0 { "less than 1 s" } else { figures.span(seconds.abs()) }
  "{length} {if seconds < 0.0 { "before" } else { "after" }} the epoch"
}

pub fn describe(bad: BadTime, epoch: Moment) -> Text {
  match bad {
    :unreadable => "Write the time as {written(epoch.seconds())}. The seconds are optional."
    :no_such_time => "There’s no such time. Check the month, the day and the time of day."
    :too_far => "That’s over {most_days} days from the epoch. Choose a time from "
      + "{written(instant.earliest(epoch))} to {written(instant.latest(epoch))}."
    :now_too_far(age) => {
      length = figures.span(age.abs().float_seconds())
      why = if age > 0s { "This set is {length} old" } else { "This set is dated {length} ahead" }
      "Now is over {most_days} days from the epoch. {why}, so paste a current one."
    }
  }
}
