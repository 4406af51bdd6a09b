// A set is only used within 30 days of its epoch. Seconds are whole UTC seconds, counted from 1970.

pub const most_days = 30

// The first and last seconds that may be chosen.
pub fn earliest(epoch: Moment) -> Int { epoch.micros().ceil_div(1_000_000) - most_days * 86_400 }

pub fn latest(epoch: Moment) -> Int { epoch.seconds() + most_days * 86_400 }

pub spec fn is_within_30_days(second: Int, epoch: Moment) -> Bool {
  -2_592_000_000_000 <= second * 1_000_000 - epoch.micros() <= 2_592_000_000_000
}

pub fn is_in_reach(second: Int, epoch: Moment) -> Bool {
  claim result == is_within_30_days(second, epoch)

  earliest(epoch) <= second <= latest(epoch)
}
