// A time that can be shown. Any but the epoch is a whole UTC second, counted from 1970, so a time
// that's flown to has the same position as when it's typed.
import time
import ./ellipse { Ellipse }

pub const most_days = 30
const micros_a_second = 1_000_000

pub type Instant = epoch | second(Int)

pub fn Instant.seconds_after(self, epoch: Moment) -> F64 {
  :second(second) = self else return 0.0
  F64(second - epoch.seconds()) - fraction(epoch)
}

fn fraction(moment: Moment) -> F64 {
  F64(moment.micros().floor_mod(micros_a_second)) / F64(micros_a_second)
}

pub fn Instant.after_laps(self, orbit: Ellipse, laps: F64) -> Instant {
  if laps == 0.0 { return self }
  (whole, part) = match self {
    :epoch => (orbit.epoch.seconds(), fraction(orbit.epoch))
    :second(second) => (second, 0.0)
  }

  flown = (part + laps * orbit.period_seconds).round().to_int()
  :second(whole + (flown else panic("the longest period fits in an Int")))
}

// The first and last seconds that may be chosen.
pub fn earliest(epoch: Moment) -> Int {
  epoch.micros().ceil_div(micros_a_second) - most_days * 86_400
}

pub fn latest(epoch: Moment) -> Int { epoch.seconds() + most_days * 86_400 }

pub spec fn is_within_30_days(second: Int, epoch: Moment) -> Bool {
  -2_592_000_000_000 <= second * 1_000_000 - epoch.micros() <= 2_592_000_000_000
}

pub fn is_in_reach(second: Int, epoch: Moment) -> Bool {
  claim result == is_within_30_days(second, epoch)

  earliest(epoch) <= second <= latest(epoch)
}

pub type BadTime = unreadable | no_such_time | too_far | now_too_far(age: Duration)

// Reads "2008-09-23 12:00:00". The seconds are optional, and so is the "UTC" that the page writes.
pub fn read(typed: Str, epoch: Moment) -> Int {
  claim if succeeds { is_within_30_days(result, epoch) }

  text = (typed.trim().strip_suffix("UTC") else typed).trim()
  form = text.bytes.map(character => if character.is_digit() { '9' } else { character })
  if form != "9999-99-99 99:99".bytes and form != "9999-99-99 99:99:99".bytes {
    fail BadTime.unreadable
  }

  date = time.Date.parse(text.bytes[..10]) else fail BadTime.no_such_time
  time_of_day = time.TimeOfDay.parse(text.bytes[11..]) else fail BadTime.no_such_time
  second = date.at(time_of_day).seconds()
  if not is_in_reach(second, epoch) { fail BadTime.too_far }
  second
}

pub fn read_clock(now: Moment, epoch: Moment) -> Int {
  claim succeeds == is_within_30_days(now.seconds(), epoch)
  claim if succeeds { result == now.seconds() }

  if not is_in_reach(now.seconds(), epoch) { fail BadTime.now_too_far(now - epoch) }
  now.seconds()
}
