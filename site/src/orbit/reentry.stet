// When a satellite will have come down. The lines can't settle that, so this is one simple rule:
// with a positive decay d, it's down from the first whole second when n + 2dt reaches ground level.
// That's decided in whole numbers, so that no rounding can move the second.
import ../tle/element_set { MeanMotion }
import ./time_limit { is_within_30_days }

// Both this and a decay are in hundred-millionths, as a mean motion is.
const ground_level = 1_704_364_000
const micros_a_day = 86_400_000_000

// It's none unless that second is after the epoch, and within 30 days of it.
pub fn first_second_down(mean_motion: MeanMotion, decay: Int, epoch: Moment) -> Int? {
  claim if result is some(first) { is_first_down(first, mean_motion, decay, epoch) }
  claim if mean_motion < 17_0436_4000 {
    every second: Int {
      if is_within_30_days(second, epoch) and is_down(second, mean_motion, decay, epoch) {
        result is some(first) and first <= second
      }
    }
  }

  claim never panics

  if decay <= 0 or mean_motion >= ground_level { return none }
  gap = i128(ground_level - mean_motion)
  wait = -(-gap * micros_a_day).floor_div(2 * i128(decay))
  if wait > time_limit.most_days * micros_a_day { return none }
  first = (epoch.micros() + Int(wait)).ceil_div(1_000_000)
  if time_limit.is_in_reach(first, epoch) { first } else { none }
}

// This is n + 2dt ≥ 17.04364, multiplied through by the microseconds in a day.
pub spec fn is_down(second: Int, mean_motion: Int, decay: Int, epoch: Moment) -> Bool {
  decay > 0
    and 86_400_000_000 * mean_motion + 2 * decay * (second * 1_000_000 - epoch.micros())
      >= 86_400_000_000 * 17_0436_4000
}

pub spec fn is_first_down(second: Int, mean_motion: Int, decay: Int, epoch: Moment) -> Bool {
  is_within_30_days(second, epoch)
    and is_down(second, mean_motion, decay, epoch)
    and not is_down(second - 1, mean_motion, decay, epoch)
}

// This reaches ground level in exactly 30 days.
expect first_second_down(1_644_364_000, 1_000_000, Moment.epoch()) == 2_592_000
expect first_second_down(1_644_363_999, 1_000_000, Moment.epoch()) is none
expect first_second_down(1_644_364_000, 1_000_000, Moment.from_ms(1)) is none

// This takes exactly a day, from an epoch before 1970.
expect first_second_down(1_694_364_000, 5_000_000, Moment.from_ms(-100_000_001)) == -13_600
expect first_second_down(1, 1, Moment.epoch()) is none
