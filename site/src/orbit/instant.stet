// A time that can be shown. Any but the epoch is a whole UTC second, counted from 1970, so a time
// that's flown to has the same position as when it's typed.

const micros_a_second = 1_000_000

pub type Instant = epoch | second(Int)

pub fn Instant.seconds_after(self, epoch: Moment) -> F64 {
  :second(second) = self else return 0.0
  F64(second - epoch.seconds()) - fraction(epoch)
}

fn fraction(moment: Moment) -> F64 {
  F64(moment.micros().floor_mod(micros_a_second)) / F64(micros_a_second)
}

pub fn Instant.after_laps(self, laps: F64, period_seconds: F64, epoch: Moment) -> Instant {
  if laps == 0.0 { return self }
  (whole, part) = match self {
    :epoch => (epoch.seconds(), fraction(epoch))
    :second(second) => (second, 0.0)
  }

  flown = (part + laps * period_seconds).round().to_int()
  :second(whole + (flown else panic("the longest period fits in an Int")))
}
